.roster { display: grid; grid-template-columns: repeat(auto-fill, minmax(min(12.5rem, 45%), 1fr)); gap: 0.5rem; margin: 0; padding: 0; }
li { display: grid; grid-template-columns: 1.75rem 1fr; align-content: start; column-gap: 0.4rem; margin: 0; line-height: 1.3; }
svg { grid-row: span 2; }
small { font-size: 0.72rem; }

/* There's room for a second line, so that the list holds still as the words change. */
@media (width < 600px) {
  small { min-height: 2lh; }
}
