hgroup h2 { font-size: 1.6rem; }
hgroup p { font-size: 0.8125rem; }
hgroup .progress { color: inherit; font-weight: bold; }
.plan { display: grid; }

.distance { display: grid; gap: 0.25rem; }
.distance input { width: 100%; margin: 0; }
.limit { color: inherit; }
.bars { display: flex; align-items: end; gap: 2px; height: 50px; }

.bars button {
  flex: 1;
  display: flex;
  align-items: start;
  justify-content: center;
  min-width: 0;
  min-height: 0;
  padding: 0;
  border-radius: 2px 2px 0 0;
  background: var(--bench);
  font-size: 0.7rem;
}

.bars button:disabled { height: 17px; background: none; }
.bars [aria-pressed="true"] { background: var(--primary); color: var(--primary-foreground); }

.blocks {
  display: grid;
  grid-template-columns: repeat(auto-fill, minmax(14rem, 1fr));
  gap: 0.8rem;
  margin: 0;
  padding: 0;
  list-style: none;
}

.blocks button {
  display: grid;
  grid-template-columns: 6rem minmax(0, 1fr);
  align-items: start;
  gap: 0.7rem;
  width: 100%;
  padding: 0;
  line-height: 1.3;
  text-align: start;
}
