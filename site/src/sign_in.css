.welcome {
  display: grid; grid-template-columns: repeat(auto-fit, minmax(min(20rem, 100%), 1fr));
  place-content: center; align-items: center; gap: 2.5rem 4rem;
  max-width: 62rem; min-height: 100dvh; margin-inline: auto; padding: 2rem 1.25rem;
}
.welcome h1 { font-size: clamp(2.25rem, 5vw, 3.25rem); line-height: 1.1 }
.welcome > .stack > p { font-size: 1.15rem; line-height: 1.55; color: var(--muted-foreground) }
.faded { opacity: 0.45 }

.sign-in { width: 100%; max-width: 24rem; margin-inline: auto }
.sign-in-again { width: 26rem; border: 0; background: none; box-shadow: none }
.sign-in-again[open] { display: grid; gap: 1rem }
.sign-in-again > .row { order: -1 }
.sign-in-again::backdrop { background: var(--background) }
fieldset[name=code] { display: contents }
