.inks { --swatch-size: 1.25rem; }
.name { flex: 1; overflow: hidden; text-overflow: ellipsis; white-space: nowrap; }
.lettered { display: grid; justify-items: end; line-height: 1.2; }

.fields { display: grid; gap: 0.4rem; padding-top: 0.85rem; border-top: 1px solid var(--rule); }
.identity { display: grid; grid-template-columns: 2.25rem minmax(0, 1fr) auto; gap: 0.3rem; }
input { width: 100%; min-width: 0; }
.choice { max-width: 14rem; padding-block: 0.2rem; overflow-wrap: anywhere; white-space: normal; }

@media (max-width: 50rem) {
  .inks:not(:has(.lettered)) { grid-template-columns: repeat(auto-fill, minmax(9rem, 1fr)); }
  .inks small:not(.lettered) { display: none; }
}
