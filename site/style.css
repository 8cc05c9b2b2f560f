@import "stet/look";

/* The yellow of an underground exit sign, on charcoal. */
@palette { color: #f5b800; gray: cool; buttons: ink }

:root { --sign: #171b22; --sign-yellow: #ffcc1f }

.big { min-height: 3.5rem; height: auto; font-size: 1.0625rem; white-space: normal }
.error-page { display: grid; justify-items: center; gap: 1.5rem; padding: 12vh 1rem 2rem; text-align: center }
.error-page form { text-align: start }
.form-card { max-width: 30rem }
.account-link { color: inherit; text-decoration: none }

.sign-in { width: 100%; max-width: 24rem; margin-inline: auto }
.signed-out { visibility: hidden }
.sign-in-again { width: 26rem; border: 0; background: none; box-shadow: none }
.sign-in-again[open] { display: grid; gap: 1rem }
.sign-in-again > .row { order: -1 }
.sign-in-again::backdrop { background: var(--background) }
fieldset[name=code] { display: contents }
.field { display: grid; gap: 0.375rem }
.pair { display: grid; grid-template-columns: 1fr 1fr; align-items: start; gap: 0.75rem }

.office > header { background: var(--sign); border-bottom: 4px solid var(--sign-yellow); color: white }
.cell-title { color: inherit; font-weight: 600 }
.cell-detail { display: block; color: var(--muted-foreground); font-weight: 400 }
.wraps { white-space: normal; overflow-wrap: anywhere }
.office .brand > svg { background: var(--sign-yellow); color: var(--sign) }
.field input { width: 100% }
