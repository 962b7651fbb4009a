.party-tabs {
  display: grid;
  grid-template-columns: repeat(3, minmax(0, 1fr));
  gap: 0.4rem;
  margin: 0;
  padding: 0;
  overflow: visible;
  border: 0;
  box-shadow: none;
}

.party-tabs :global([role="tab"]) { height: auto; padding: 0; border: 0; border-radius: 12px; box-shadow: none }

.miniature {
  display: grid;
  width: 100%;
  padding: 0.25rem;
  border: 2px solid transparent;
  border-radius: 12px;
  background: var(--awning);
  color: var(--ink);
  font-weight: 600;
  text-align: center;
}

.miniature svg { width: 100%; height: var(--miniature-height, 6rem) }
:global([aria-selected="true"]) > .miniature { border-color: light-dark(var(--flavor-deep), var(--flavor)) }

@media (width < 60rem) and (height < 50rem), (height < 40rem) { /* compact */
  .party-tabs :global([role="tab"]) { min-height: 0 }
  .miniature { display: flex; align-items: center; justify-content: center; gap: 0.3rem; height: 2.25rem; padding: 0 0.125rem; font-size: 0.875rem; white-space: nowrap }
  .miniature svg { width: 2rem; height: 1.625rem }
}
