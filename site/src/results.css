.results {
  display: grid;
  grid-template-columns: minmax(0, 1fr);
  gap: 0.8rem;
  width: min(100% - 1rem, 58rem);
  margin: 0.6rem auto 2rem;
  padding: clamp(0.8rem, 3vw, 1.6rem);
  border-radius: 18px;
  background: var(--paper);
  box-shadow: 0 10px 30px #0004;
  outline: none;
  --background: var(--paper);
  --card: var(--paper);
}

header { display: flex; flex-wrap: wrap; gap: 0.8rem; align-items: center; justify-content: space-between; }
p { margin: 0; }
.footnote { padding-top: 0.8rem; border-top: 1px solid #12303c22; color: #4d6670; font-size: 0.85rem; text-align: center; text-wrap: balance; }
.reviews { display: grid; grid-template-columns: repeat(auto-fill, minmax(8.4rem, 1fr)); gap: 0.4rem; }
.best { color: var(--water); font-weight: 700; }
