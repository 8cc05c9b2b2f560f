# Sign by Sign Underground

A walking guide for an underground mall. A visitor picks a storefront that she can see and a destination, and follows one sign at a time. If she gets lost, she picks another storefront and goes on from there. She needs no account, and can ask for a step-free route or for extra time.

Staff draw the junctions and passages on a map, shut a passage that can't be used, and are warned of places that are cut off or need stairs. Shopkeepers keep their own storefronts' names up to date. NOTES.md has the rules, and the questions that the brief left open.

## Starting it
It's written in Stet, and needs Node 22.15 or later to develop.

    ADMIN_EMAIL=you@example.com ADMIN_PASSWORD=a-long-password stet run --watch

Open http://127.0.0.1:8081/office and sign in. Choose the time zone in Settings and start the map, or press "Load a sample mall". The visitors' guide is at `/`. Invite staff and shopkeepers under People, and `stet run` prints the mail that it would send them. An admin can demote or disable any other admin.

    stet prove             # proves the claims
    stet test --scripts    # runs the tests, some of them in Chromium
    stet accept            # records the saved types, after they change

## What's proved
For every mutation (src/state.stet):
- Only staff can change passages, junctions and the mall's settings.
- Anyone else can change only the name and looks of a storefront that they keep.
- A passage or a storefront is only ever put at junctions that exist, and a junction that's in use isn't removed.

For every map, starting point and time (src/routing.stet and src/guide.stet):
- A route that's asked for as step-free has no passage with stairs. Replanning is the same call, so this covers it.
- A route has no passage that's shut, and she'd be through each one before it closes, counting the walk to it. How long a passage has left by the mall's clocks is proved too (share/hours.stet), but turning that into a moment in the mall's time zone is only tested.
- A route is one unbroken walk, and the sign that she's sent is the one at her end of a passage that keeps those two rules.
- Of the passages that it's given, the planner finds the quickest such route, and finds one whenever there is one (src/planner.stet). That it's given every passage that isn't shut is only tested.

A person's saved name can be read only for them or for staff (src/access.stet). The proofs take the word of Stet's store for how it keeps rows.

## What's only tested
- Everything on the page, including that step-free stays on through "I'm lost", a reload, Back and a shared link, and that a sign is taken down when it's too late to follow it with no signal.
- That the sign she's sent is the first of the route to her destination, the time to set off by, when a route will next open, the nearest exit, and the warnings on the staff's map.
- That names and signs are unique, which the store's indexes also check on every change.
- That only staff can see email addresses, or who keeps a storefront, and that only an admin can empty the map.
- Stale screens, people acting at once, lost replies and restarts.

Routes are also compared with a slow model that tries every walk, on generated malls. Planning took 15 ms in a mall of 900 junctions, and it's repeated every two seconds for each visitor whose screen is on. It hasn't been tried with a crowd. A visitor needs a connection to get each next sign.

## Where things are
- src/ is the server. Start with state.stet, for the data and its rules, and then guide.stet, routing.stet and planner.stet. visitor.tests, walk.tests, map.tests and office.tests use the page as each kind of person would.
- site/src/ is the page, which starts in app.stet. share/ has what both sides use.

The page uses Stet's look, data_table, zoomable, combobox, dialog, toasts and icons. It leaves out extra/panes, since the panel beside the map has to go under it on a phone and gains nothing from resizing. Junctions and shopkeepers are chosen in plain selects and not combobox.SelectField, since those lists are short enough for a phone's own picker.

## Putting it online
For a hosting service, run `stet release --verify --target x86_64-linux-gnu` and then `stet deploy docker`, which adds a Dockerfile and out/backup. Ship everything in out/, and give it these settings. `stet doc DEPLOY BACKUPS` has the rest.
- HOST=0.0.0.0 serves other machines, and PORT is 8080 by default. HOSTS lists the names that people call it by, separated by commas, such as guide.example.com or a router's nas.lan or nas.fritz.box. The server refuses any other, apart from an address or a local name such as localhost.
- STET_BEHIND_PROXY=https says that a proxy in front of it handles TLS. With no proxy, as on a local network, set it to `none`. Passwords and cookies then travel unencrypted.
- DATA is the folder that it saves in, which has to be on a disk that lasts. After the first start, set DATA_THERE=1, so that it won't start empty if that disk is missing. Back it up with `out/backup --from FOLDER --to NEW_FOLDER`, and never with cp.
- ADMIN_EMAIL and ADMIN_PASSWORD add an admin. Use an address that's yours, since its mail can reset the password. If no admin can sign in, a new address adds another.
- SMTP is the mail relay's HOST:PORT, and SMTP_LOGIN is user:password@HOST if it needs a login. MAIL_FROM is the sender's address, and SITE_URL is where a mail's links lead.
