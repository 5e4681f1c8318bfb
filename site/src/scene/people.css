.portrait {
  flex: none;
  width: var(--portrait, 2.4rem);
  height: var(--portrait, 2.4rem);
  border-radius: 50%;
  background: #9dbd93;
}
