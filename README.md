# Sign by Sign Underground

This is a walking guide for an underground mall. A visitor picks a storefront that she can see and a destination, and follows one sign at a time. If she gets lost, she picks another storefront and goes on from there. She needs no account, and can ask for a step-free route or for extra time. She's warned before she sets off for a place where she'd be shut in. If she loses her signal, she goes on by the last route that she was sent.

Staff draw the junctions and passages on a map. They give each passage its hours, either for every day at once or for each weekday, plan closures for holidays and works, and shut a passage that can't be used. They're warned of places that are cut off or need stairs, and of those that a closure would leave with no way out. Shopkeepers keep their own storefronts' names up to date. NOTES.md has the exact rules.

## Trying it
The program is written in Stet, and needs Node 22.15 or later to develop. This example works at any time of day, since its passages never close.

1. Start the server from this folder. It saves what you enter in data/.

       ADMIN_EMAIL=you@example.com ADMIN_PASSWORD=a-long-password stet run --watch

2. Open http://127.0.0.1:8081/office, and sign in with that address and password.
3. Press "Load a sample mall".
4. Open http://127.0.0.1:8081/, which is the visitors' guide.
5. Under "What can you see?", pick Petal & Stem.
6. Under "Where to?", leave both switches off and pick Starlight Cinema.

The guide now says to follow the sign **Garden Steps to B2**, with "2 signs to go · 3 min". Press "I've reached Sunken Garden" for the next one.

To enter a real mall, empty the map in Settings, choose the mall's time zone there, and start from Map. Invite staff and shopkeepers under People, and `stet run` prints the mail that it would send them. An admin can demote or disable any other admin.

## Limits
A visitor may run into these:
- **With no signal, she can't hear of staff's changes.** She goes on by her last route, even through a passage that has since been shut. She also needs a signal for a new walk, a reload, a change of her needs, or directions from off that route.
- **With no signal, she can set off in time and still be left without a sign.** That happens if her route was planned again from the junction behind her just before the signal dropped, or if she set off in the last few seconds.
- **With no signal, she may be told that she's shut in when she isn't,** if she arrives late and a way out has opened since.
- **If her phone's clock is put back while she has no signal,** her times are late by that much until it returns, so a sign can stay up too long.
- **A slow double tap counts twice.** Taps that are half a second apart can skip a sign, or pick a storefront that she didn't mean.
- **She isn't told when staff reword the sign that she's following.**

Staff should know of these:
- **A closure's all-clear can rest on a passage that's shut only for now.** A junction that's already cut off isn't named, so open the closure again after reopening a passage.
- **"Shut now" doesn't say whom it shuts in.** Only the map's overview lists the places that are cut off.
- **Staff aren't told if the map has no exit or station.** Every closure then gets the all-clear, and no visitor is warned about getting out.
- **An exit or a station has no stairs or hours of its own.** Any stairs or shutter before it must be drawn as a passage, or it counts as step-free and always open.
- **Staff don't approve names.** A shop can call itself "Exit 5", or copy another's name in look-alike letters or with another kind of apostrophe. Staff can rename it.
- **An old map with two blank storefront names may not open.** The server names the two rows and changes nothing, so rename one in the release that saved it.

## What's proved
`stet prove` proves these rules for every input. Where a part of one is only tested, it says so.

### Who can change and read what
- Only staff can change passages, their hours, closures, junctions and the mall's settings. Anyone else can change only the name and looks of a storefront that they keep.
- A passage or a storefront is only ever put at junctions that exist, and a junction isn't removed if any is found at it. Finding them is only tested.
- No storefront, junction, sign or mall is newly given a name that shows nothing. Which characters show nothing is only tested.
- A person's saved name can be read only for them or for staff, and a closure's saved reason only by a call that's for staff.

### Her route
A **safe walk** is unbroken, and has no stairs if she asked for step-free. None of its passages is shut, outside its hours or under a closure from when she sets off until she's through it, at her own pace. The server's answers keep these rules for every map, time zone, junction and moment, including when the clocks change.
- She's sent the quickest safe walk to her destination. Each of its signs is the one seen from where she'll stand, and has the right minutes, stairs and count of signs.
- Each sign's time to set off is the first moment at which the rest of the walk isn't safe. If it has none, she can leave whenever she likes.
- Each new answer gets her closer, so long as she sets off in time and keeps her pace, and neither the map nor her needs change.
- She's told that she has arrived only at her destination's junction.
- She's told "no route" only if no safe walk leads there. She's then rightly told when there'll first be one in the coming week, whether there's one with stairs, which exit she can reach soonest, and whether she has no way out.
- The minutes beside each destination are those of the quickest safe walk.
- She always gets an answer, so long as every passage's junctions exist.
- A recheck of her last route keeps the same rules, on the map as it now is and for the moment that the route was planned.

### Getting out again
A **way out** is a safe walk to an exit or a station. These rules apply to a map that has at least one.
- She's warned if her destination has no way out when she arrives or at some moment in the hour after, and only then. That supposes that she sets off at once and keeps her pace. A time to leave before is exact.
- Her phone is also sent when she'd first be shut in, in case she falls behind or stays on. That's exact for two hours after her planned arrival. Beyond them it may be early, but is never late.

### Three things that her phone works out
- A sign that it picks from her last route is one that she was sent for that junction, destination and needs, with the same time to set off. It picks "arrived" only at her destination's junction.
- As time passes, its warning comes if she'd be shut in within an hour of when she'd now arrive, going by the time that it was sent. That's given as a time to leave only if she'd arrive before it. There's no warning otherwise, unless the server had already said that she won't get out.
- The time that it works out from a reading of the server's clock is never behind the server's, so long as neither clock is changed. It's ahead by no more than the answer took, and a slower answer never makes it worse.

### What the proofs rest on
The proofs cover the calls that return, so it's only tested that planning always ends and never panics. They take the word of Stet's libraries for who is signed in and with what role, for how rows are kept, and for each zone's changes of the clocks. That list is built in, so the app has to be rebuilt if the mall's country changes its rules.

## What's checked on every change
These rules aren't proved, but the server refuses to save a change that breaks one.
- Only staff can set someone else's name.
- A closure has at least one passage, all of which exist, and a reason of up to 80 characters that shows something.
- Names and signs are unique.

## What's only tested
`stet test --scripts` runs the tests, some of them in Chromium. Nothing else on the page is proved, and the proofs begin at a junction, so the tests cover the rest.
- **Her screens** turn the storefront that she picks into the right junction, show what they were sent, and say "tomorrow" or a date when they should. Step-free stays on through "I'm lost", a reload, Back and a shared link. No notice covers her sign, her warning or her buttons on a small phone.
- **Her last route** takes over within three seconds, has a sign at each junction and leads to her destination. It gives way when her signal returns, outlasts leaving the walk's screen, and is forgotten when it should be. Ten seconds of signal on any page bring staff's changes to it.
- **Her times** keep counting with no signal, so her warning and her time to set off change as they would with one. A sign is taken down in time even if it came slowly, and doesn't return on Back or when the phone wakes. After a prompt answer it's at most four seconds early. None is shown before the page's script has come to take it down.
- **Staff's screens** warn of places that are cut off, say which junctions a closure would cut off, list the closures, and refuse weeks and times that aren't valid. Staff's and shopkeepers' valid changes are saved as they were entered.
- **Only staff** can see email addresses, closures or who keeps a storefront, and only an admin can empty the map. A person's name has to show something.
- **Old data** still works. A passage that was saved before there were weeks keeps its hours, and a storefront with a blank name can be renamed.
- **Saved changes** survive stale screens, people acting at once, lost replies and restarts.

A claim can be wrong too, so whole directions are also compared with a slow model that tries every walk, on generated malls with weeks and closures. So are the junctions that a closure would cut off. Closing times are compared with another model around each of 2027's changes of the clocks, in every zone.

## How fast it is
These times are for malls of 900 junctions that were built to be slow to search. The rows that name no script were measured by hand.

| Answer | In a mall where | Time | Script in test/ |
|-|-|-|-|
| A sign | some passage opens at every minute of the week, and there are 100 closures | 10 ms | large_calendar.mjs |
| A sign | each minute of the hour has a different way out | 55 ms | large_mall.mjs |
| A sign | each minute of the day has a different way out | 200 ms | |
| "No route" | some passage opens at every minute of the week | 20 ms | large_calendar.mjs |
| "No route" | 100 closures also block her in turn | 100 ms | large_calendar.mjs |
| "No route" | each of those closures has every passage | 200 ms | |
| The check of a year's closure | nearly every passage has daily hours of its own | 100 ms | large_closure.mjs |
| The check of a year's closure | 100 other closures are also spread through that year | 1 s | |

The server plans again every two seconds for each visitor whose screen is on and who has a route, and twice over once she has arrived. Each answer has her whole route, at about 350 bytes a sign. On four cores it kept up with 200 simulated visitors in a mall of 900 junctions, and with 800 in the sample mall, but that was before it had warnings or a calendar.

## Where things are
- src/ is the server. Start with state.stet, which has the data and its rules. Then read guide.stet, which answers visitors, and the files that plan for it: routing.stet, calendar.stet, planner.stet, first_chance.stet and last_chance.stet. safe_walks.stet and right_directions.stet define what their claims mean.
- site/src/ is the page, which starts in app.stet. guidance.stet draws her directions, and best_directions.stet chooses between the server's answer and last_route.stet.
- share/ has what both sides use, and saved/ is where `stet accept` records the saved types.
- The .tests files in src/ include scenes, which use the page as each kind of person would. Their helpers are in src/helpers/, and test/ has scripts that run the built server.

The page uses Stet's look, data_table, zoomable, combobox, dialog, toasts and icons. It leaves out extra/panes, since the panel beside the map has to go under it on a phone and gains nothing from resizing. Junctions and shopkeepers are chosen in plain selects and not combobox.SelectField, since those lists are short enough for a phone's own picker.

## Putting it online
For a hosting service, run `stet release --verify --target x86_64-linux-gnu` and then `stet deploy docker`, which adds a Dockerfile and out/backup. Ship everything in out/, and give it these settings. `stet doc DEPLOY BACKUPS` has the rest.
- HOST=0.0.0.0 serves other machines, and PORT is 8080 by default. HOSTS lists the names that people call it by, separated by commas, such as guide.example.com or a router's nas.lan or nas.fritz.box. The server refuses any other, apart from an address or a local name such as localhost.
- STET_BEHIND_PROXY=https says that a proxy in front of it handles TLS. With no proxy, as on a local network, set it to `none`. Passwords and cookies then travel unencrypted.
- DATA is the folder that it saves in, which has to be on a disk that lasts. After the first start, set DATA_THERE=1, so that it won't start empty if that disk is missing. Back it up with `out/backup --from FOLDER --to NEW_FOLDER`, and never with cp. Going back to a release from before there were weeks and closures takes a backup from then.
- ADMIN_EMAIL and ADMIN_PASSWORD add an admin. Use an address that's yours, since its mail can reset the password. If no admin can sign in, a new address adds another.
- SMTP is the mail relay's HOST:PORT, and SMTP_LOGIN is user:password@HOST if it needs a login. MAIL_FROM is the sender's address, and SITE_URL is where a mail's links lead.
