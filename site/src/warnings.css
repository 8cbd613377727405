.families { display: grid; grid-template-columns: repeat(auto-fit, minmax(min(24rem, 100%), 1fr)); gap: 1.25rem }
section { padding: 0.5rem var(--gutter, 1.1rem) 0.75rem }
.others { grid-column: 1 / -1; padding-block: 0.9rem 1rem }
.others .setting { margin-top: 0.5rem }

.setting { display: grid; grid-template: minmax(2.8rem, auto) / minmax(0, 1fr) auto; align-items: center; column-gap: 0.75rem }
.setting > span { display: grid; line-height: 1.25; padding-block: 0.3rem }
.setting b { font-weight: 500 }
.broad { grid-template-rows: minmax(3.4rem, auto); margin-bottom: 0.35rem; border-bottom: 1px dashed var(--input) }
.broad b { font-size: 1.15rem; font-weight: 800 }
small { color: var(--muted-foreground) }

.heads-up { grid-column: 2; margin: 0; padding-bottom: 0.5rem; font-size: 0.875rem }
.on[aria-pressed=true] { color: var(--black-ink); background: var(--highlight) }

/* On a cramped screen (style.css), a warning's buttons and switch go under its name. */
@media (width < 21rem) {
  .setting { grid-template: auto / minmax(0, 1fr); padding-bottom: 0.5rem }
  .heads-up { grid-column: 1; padding-block: 0.5rem 0 }
}
