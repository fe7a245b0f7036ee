#job { scroll-margin-top: 12px }
.job-sheet { display: grid; grid-template-columns: minmax(0, 1fr); gap: 18px; padding: 14px clamp(14px, 1.6vw, 22px) 20px }
.hint { max-width: 24rem; margin-inline: auto; color: var(--muted-foreground); text-align: center }
.details { padding-top: 14px }
.costs { display: grid; gap: 6px }
