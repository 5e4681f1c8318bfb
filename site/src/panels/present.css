button { position: absolute; right: 2.6cqw; bottom: 2.6cqw }
