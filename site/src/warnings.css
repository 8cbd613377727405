.families { display: grid; grid-template-columns: repeat(auto-fit, minmax(min(24rem, 100%), 1fr)); gap: 1.25rem }
section { padding: 0.5rem 1.1rem 0.75rem }
.others { grid-column: 1 / -1; padding-block: 0.9rem 1rem }
.others .setting { margin-top: 0.5rem }

.setting { display: flex; align-items: center; justify-content: space-between; gap: 0.75rem; min-height: 2.8rem }
.setting > span { display: grid; line-height: 1.25; padding-block: 0.3rem }
.setting b { font-weight: 500 }
.broad { min-height: 3.4rem; margin-bottom: 0.35rem; border-bottom: 1px dashed var(--input) }
.broad b { font-size: 1.15rem; font-weight: 800 }
small { color: var(--muted-foreground) }

.segmented { flex: none }
.on[aria-pressed=true] { color: #221c33; background: var(--highlight) }
