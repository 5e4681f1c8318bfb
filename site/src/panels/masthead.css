header { display: flex; flex-wrap: wrap; gap: 0.4rem 1rem; align-items: center; justify-content: space-between; margin-bottom: 0.6rem }
h1 { margin: 0; font-size: 1.6rem }
.row { --gap: 0.3rem }
