# Sign by Sign Underground

A walking guide for an underground mall. A visitor picks a storefront that she can see and a destination, and follows one sign at a time. If she gets lost, she picks another storefront and goes on from there. She needs no account, and can ask for a step-free route or for extra time. If she'd have no way out of her destination, on arrival or within the hour after, she's warned before she sets off. If she loses her signal, she goes on by the last route that she was sent.

Staff draw the junctions and passages on a map, give each passage its hours for each weekday, plan closures for holidays and works, and shut a passage that can't be used. They're warned of places that are cut off or need stairs, and of those that a closure would leave with no way out. Shopkeepers keep their own storefronts' names up to date. NOTES.md has the rules.

Staff should know of three limits:
- **A visitor with no signal can't hear of staff's changes.** She goes on by her last route, even through a passage that has since been shut, and hears of it once her signal returns, on whichever of the guide's pages she is. She also needs a signal for a new walk, a reload, a change of her needs, or directions from off that route.
- **An exit or a station has no stairs or hours of its own.** Any stairs or shutter before it must be drawn as a passage. Otherwise it counts as step-free and always open.
- **Staff don't approve names.** One that's in use or shows nothing is refused, but a shop can still call itself "Exit 5", or copy another's name in look-alike letters. Staff can rename it.

## Starting it
It's written in Stet, and needs Node 22.15 or later to develop.

    ADMIN_EMAIL=you@example.com ADMIN_PASSWORD=a-long-password stet run --watch

Open http://127.0.0.1:8081/office and sign in. Choose the time zone in Settings and start the map, or press "Load a sample mall". The visitors' guide is at `/`. Invite staff and shopkeepers under People, and `stet run` prints the mail that it would send them. An admin can demote or disable any other admin.

    stet prove             # proves the claims
    stet test --scripts    # runs the tests, some of them in Chromium
    stet accept            # records the saved types, after they change

## What's proved
Of every change that's saved (src/state.stet):
- Only staff can change passages and their hours, closures, junctions and the mall's settings.
- Anyone else can change only the name and looks of a storefront that they keep.
- A passage or a storefront is only ever put at junctions that exist. A junction isn't removed if any is found at it. Finding them is only tested.
- No storefront, junction, sign or mall is newly given a name that shows nothing. Which characters show nothing is only tested.

Of who can read what (src/access.stet):
- A person's saved name can be read only for them or for staff, and a closure's saved reason only by a call that's for staff.

The rules for directions use these words (src/safe_walks.stet, src/calendar.stet, src/right_directions.stet):
- A **safe walk** is unbroken, has no stairs if she asked for step-free, and has no passage that's shut. Each passage is open from when she sets off until she's through it, at her pace, which includes any extra time.
- A passage is **open** while it's within its hours and under no closure, by the mall's clocks. NOTES.md says how those count past midnight and when the clocks change, and the proofs cover both.
- A **way out** is a safe walk to an exit or a station. A map that has neither gives no warnings about getting out.

Of each answer that the server sends a visitor, for every map, time zone, junction and moment (src/guide.stet):
- **Her sign** starts the quickest safe walk to her destination, and is the one seen from her end. The minutes, the count of signs and the warnings of stairs are that walk's. This holds after replanning too.
- **Her later signs,** which are sent with it, are the rest of that walk. Each is the one seen from where she'll stand, with what's left from there.
- **Each sign's time to set off by** is exact: the walk is safe at every moment before it, and not at that one. If a sign has none, she can leave whenever she likes.
- **Each new answer gets her closer.** If she sets off in time and keeps her pace, and neither the map nor her needs change, the next is "arrived" or a sign with fewer minutes to go.
- **She's warned if she'd be shut in,** and only then. That's if her destination has no way out when she arrives, or at some moment in the hour after, supposing that she sets off at once and keeps her pace. A time to leave before is exact. Warned or not, she gets the quickest walk.
- **In case she falls behind or stays on,** her phone is also sent when she'd first be shut in, with each sign and with "arrived". That's exact for two hours after her planned arrival. Beyond them it may be early, but is never late.
- **"Arrived"** is said only at her destination's junction.
- **"No route"** is said only if no safe walk leads there. She's then rightly told when there'll first be one in the coming week, whether there's one with stairs, which exit she can reach soonest, and whether she has no way out.
- **The minutes beside each destination** are those of the quickest safe walk.
- She isn't refused an answer, so long as every passage's junctions exist.
- **When her last route is rechecked,** the answer keeps all these rules too, on the map as it now is and for the moment that the route was planned.

Of a sign that her phone picks from her last route, when she has no signal (site/src/last_route.stet):
- It's one of that route's signs, for the junction where she stands, the same destination and the same needs. It has the time to set off by that she was sent.
- "Arrived" is picked only at her destination's junction.

Of the warning that her phone works out as time passes, from when it was told that she'd first be shut in (site/src/as_of.stet):
- She's warned if that's within an hour of when she'd now arrive, and is given it as a time to leave only if she'd arrive before it.
- She isn't warned otherwise, unless the server had already said that she won't get out.

Of each reading that her phone takes of the server's clock, so long as neither clock is changed (site/src/mall_time.stet):
- The time that it works out is never behind the server's, however slow the answer. It's ahead by no more than the time from asking to the answer, and a slower answer never makes it worse.

**The rest of walking with no signal isn't proved.** It's only tested that her phone keeps the right route and rechecks it, that this still leads to her destination, and that she gets a sign at each junction. So is that the page keeps counting between readings, takes a sign down by that count, and shows the warning that it works out. If her phone's clock is put back while she has no signal, her times are late by that much until it returns.

Nothing else on the page is proved. The proofs cover the calls that return: that planning always ends, and never panics, is only tested. They take the word of Stet's libraries for who is signed in and with what role, for how rows are kept, and for each zone's changes of the clocks. That list is built in, so the app has to be rebuilt if the mall's country changes its rules.

## What's checked on every change
- Only staff can set someone else's name (src/state.stet).
- A closure has at least one passage, all of which exist, and a reason of up to 80 characters that shows something (src/state.stet).
- Names and signs are unique, by the store's indexes.

## What's only tested
- That the storefront she picks is turned into the right junction. The proofs begin at a junction.
- Everything on the page, including that it shows what it was sent, that it says "tomorrow" or a date when it should, and that step-free stays on through "I'm lost", a reload, Back and a shared link.
- That with no signal a sign is taken down in time, even if it came slowly, and doesn't return on Back or when the phone wakes. After a prompt answer it's at most four seconds early, through drawn spells of sleep and bad signal. None is shown before the page's script has come to take it down (test/first_screens.mjs).
- That her last route takes over within three seconds, gives way when the signal returns, outlasts leaving the walk's screen, and is forgotten when it should be.
- That ten seconds of signal on any page bring staff's changes to her last route, and that with none her warning and her time to set off change as they would with one.
- That no notice covers her sign, her warning or her buttons on a small phone.
- That a person's name has to show something too, and that a storefront which was saved with a blank name can be renamed.
- The warnings on the staff's map, and that staff's and shopkeepers' valid changes are saved as they were entered.
- Which junctions a closure would cut off, which weeks and times are refused, and the staff's list of closures.
- That a passage which was saved before there were weeks keeps its hours.
- That only staff can see email addresses, closures, or who keeps a storefront, and that only an admin can empty the map.
- Stale screens, people acting at once, lost replies and restarts.

A claim can be wrong too, so whole directions are also compared with a slow model that tries every walk, on generated malls with weeks and closures. So are the junctions that a closure would cut off. Closing times are compared with another around each of 2027's changes of the clocks, in every zone.

Planning is repeated every two seconds for each visitor whose screen is on, on any page while she has a last route, and twice over once she has arrived. In a mall of 900 junctions and 100 closures, where some passage opens at every minute of the week, a sign took under 10 ms and "no route" about 20 ms. That was about 100 ms if all the closures blocked her in turn (test/large_calendar.mjs), or 200 ms if each also had every passage. A sign takes about 55 ms if each minute of the hour has a different way out (test/large_mall.mjs), and 200 ms if each minute of the day has. Each answer has her whole route, at about 390 bytes a sign. Checking a closure of a year or more takes about 100 ms in a mall of that size, where nearly every passage has daily hours of its own (test/large_closure.mjs), or about a second if 100 other closures are spread through that year. Before there were warnings or a calendar, on four cores, the server kept up with 200 simulated visitors in a mall of that size, and with 800 from one address in the sample mall.

## Where things are
- src/ is the server. Start with state.stet, for the data and its rules, and then guide.stet, routing.stet, calendar.stet, planner.stet, first_chance.stet and last_chance.stet. safe_walks.stet and right_directions.stet define what their claims mean. visitor.tests, walk.tests, no_signal.tests, countdown.tests, kept_route.tests, small_phone.tests, getting_out.tests, weeks.tests, calendar.tests, map.tests, closure_screens.tests and office.tests use the page as each kind of person would.
- site/src/ is the page, which starts in app.stet. share/ has what both sides use.

The page uses Stet's look, data_table, zoomable, combobox, dialog, toasts and icons. It leaves out extra/panes, since the panel beside the map has to go under it on a phone and gains nothing from resizing. Junctions and shopkeepers are chosen in plain selects and not combobox.SelectField, since those lists are short enough for a phone's own picker.

## Putting it online
For a hosting service, run `stet release --verify --target x86_64-linux-gnu` and then `stet deploy docker`, which adds a Dockerfile and out/backup. Ship everything in out/, and give it these settings. `stet doc DEPLOY BACKUPS` has the rest.
- HOST=0.0.0.0 serves other machines, and PORT is 8080 by default. HOSTS lists the names that people call it by, separated by commas, such as guide.example.com or a router's nas.lan or nas.fritz.box. The server refuses any other, apart from an address or a local name such as localhost.
- STET_BEHIND_PROXY=https says that a proxy in front of it handles TLS. With no proxy, as on a local network, set it to `none`. Passwords and cookies then travel unencrypted.
- DATA is the folder that it saves in, which has to be on a disk that lasts. After the first start, set DATA_THERE=1, so that it won't start empty if that disk is missing. Back it up with `out/backup --from FOLDER --to NEW_FOLDER`, and never with cp. Going back to a release from before there were weeks and closures takes a backup from then.
- ADMIN_EMAIL and ADMIN_PASSWORD add an admin. Use an address that's yours, since its mail can reset the password. If no admin can sign in, a new address adds another.
- SMTP is the mail relay's HOST:PORT, and SMTP_LOGIN is user:password@HOST if it needs a login. MAIL_FROM is the sender's address, and SITE_URL is where a mail's links lead.
