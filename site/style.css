@import "stet/look";

/* Indigo, on neutral grays, since a tinted background would change how a shade looks. */
@palette { color: #34498c; gray: neutral }

.short-form { max-width: 28rem }

/* Signing in */
.welcome {
  display: grid; grid-template-columns: repeat(auto-fit, minmax(min(20rem, 100%), 1fr));
  gap: 3rem; place-content: center; align-items: center;
  max-width: 60rem; min-height: 100dvh; margin-inline: auto; padding: 1.5rem;
}
.welcome h1 { font-size: 2.5rem; line-height: 1.1 }
.welcome .brand { display: flex; align-items: center; gap: .5rem; color: var(--primary-text) }
.welcome-rolls { display: flex; gap: .3rem; height: 7rem; margin-block: .5rem 1.5rem }
.welcome-rolls span { flex: 1; border-radius: .5rem }
.welcome-rolls .is-odd { translate: 0 1.25rem }

.sign-in { width: 100%; max-width: 24rem; margin-inline: auto }
.signed-out { visibility: hidden }
.sign-in-again { width: 26rem; border: 0; background: none; box-shadow: none }
.sign-in-again[open] { display: grid; gap: 1rem }
.sign-in-again > .row { order: -1 }
.sign-in-again::backdrop { background: var(--background) }
fieldset[name=code] { display: contents }
