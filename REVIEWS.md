# Reviews

## 9 January 2027, at 5155dd0

**Tried.** I walked the sample mall in scenes, and in Chromium against the built server: offline, with a dead line, resets, 502s, a Wi-Fi login page, replies up to 25 seconds late, a signal that comes and goes, and a sleeping phone. On the server I tried a stranger, a shopkeeper, a repeated call, eight callers taking one name, a kill and restart, the years 1 and 9999, and a corridor of 900 junctions. The closure check agreed with a brute-force one on 150 random sets of closures. No sign stayed up past its time to set off by.

Each case below is in the sample mall on Monday 1 March 2027, with step-free on unless it says otherwise. The passage to East Gallery closes at 21:00 and takes 3 minutes, and the gallery's other passage has stairs.

### Bugs
Both were seen in scenes, and also in Chromium with a closure in place of the 21:00 closing.

**1. With no signal, the sign that was already up leads her to be shut in, with no warning.**
- Input: at 19:50, ask for Information Desk to Thread & Needle. She has "East Gallery", rightly with no warning yet. Her signal drops. She stays where she is until 20:55, and then follows the sign.
- Right: by then the sign has "You won't be able to get out from Thread & Needle", and from 19:54 it had a time to leave before. NOTES.md says that such directions "always carry a warning", and that with no signal "she's warned even if she has fallen behind". Her phone has what it needs: at 20:55, "I'm lost" and then "I've found my sign after all" bring up that warning.
- Seen: at 20:55 the sign is up with no warning, and without "Set off before 20:57". She's first warned on "You've arrived" at 20:58, when she has no step-free way out until 07:00.
- Likewise, if she asks at 20:50 and loses her signal, at 20:55 it still says "Leave Thread & Needle before 20:57", though she can't arrive until 20:58.

**2. A moment of signal after a gap takes her signs down many minutes early, and strands her.**
- Input: at 20:25, ask for Platform News to Thread & Needle. She has "Shops & Clock Hall" and "Set off before 20:54". Her phone sleeps until 20:42, has a signal for one second as it wakes, and then has none. She walks to Clock Hall, and at 20:45 says that she has reached it.
- Right: she keeps "Shops & Clock Hall" at 20:42, and has "East Gallery" at 20:45, since each has 12 minutes to spare. The ticket has her go on to the end, and NOTES.md lets a sign come down only "a few seconds early". With no signal at all on waking, she does get "East Gallery".
- Seen: at 20:42 the sign gives way to "Checking the way… A passage on your route is about to close". At Clock Hall she has the same words, no sign and no way to go on.
- It also gives false warnings. If the phone wakes at 20:36 after sleeping from 20:20, she reads "You won't be able to get out from Thread & Needle" at 20:39, and again on arriving at 20:42. She really has until 20:57.
- The phone needn't sleep. In Chromium, after 2½ minutes offline, a moment of signal took down a sign that had over 90 seconds left. Even if the signal stays, the 20:42 sign is gone for about three seconds.

### For the owner to decide
I saw each of these. README.md or NOTES.md allows most of them, but they could hurt a visitor.
- **Staff can get a green all-clear for a closure that shuts everyone in,** since the check ignores hours. Closing East Gallery's stairs from 21:00 to 23:00 names no junction. At 21:30 a visitor there reads "You have no way out from here", even with step-free off.
- **Her last route can have stairs that staff marked while she still had a signal.** Start from Mole Books for Starlight Cinema, and tap "I'm lost". Staff mark "Atrium & Lifts" as having stairs. A minute later her signal drops and she picks Petal & Stem. She's sent that way, with step-free on.
- **She can set off in time and still be left without a sign.** At 21:56, go from Petal & Stem to Exit 3, and follow "Atrium & Lifts" before 21:58. At 21:58 her route is planned again from the junction behind her. If her signal then drops, "Yes, and I've reached Atrium" gives "You need a signal for new directions". With no signal she's also stopped at Clock Hall if she leaves Platform News for Thread & Needle at 20:53:58, two seconds before her time, and keeps her pace.
- **With no signal, she can be told that she's shut in when she isn't** (NOTES.md's second question). Close Clock Hall's other three passages from 09:30 to 09:40. Ask at 09:00 for Information Desk to Thread & Needle, and arrive at 09:45 with no signal. She reads "You won't be able to get out".
- **A shopkeeper can rename Crumb Bakery "Exit 5",** and a search for "exit" lists it under the four real ones.
- **If staff reword the sign that she's following,** it changes with no "Your directions have changed". The passage is the same, but NOTES.md says "If her sign changes, she's told".
- **With no signal, "This page couldn't be brought up to date" hides the words on "I've reached"** on a screen of 375 × 667, until she scrolls or dismisses it.

## 9 January 2027, second review, at d023023

**Tried.** I looked where the review above didn't, mostly in Chromium against the built server. The program hasn't changed since it, so its two bugs stand.
- As a visitor: double taps by touch, small screens, a script that comes late, broken links, plain http on a local name, and searches with curly quotes and Japanese. Step-free stayed as she'd set it through 600 random taps, Backs and reloads.
- In the office: the forms for junctions, weeks, closures and settings, reloads while typing, and two people editing or shutting the same thing. Also invitations across ranks, and disabling or demoting someone whose screen is open. With 900 junctions, and a closure of all 1,740 passages, no screen froze for as long as a second.
- Upgrades from the builds at 7ee4b9d and 5506fdd, during a walk. Every passage kept its hours.

Each case below is in the sample mall. Those with times are on Monday 1 March 2027.

### Bugs
Both were seen in scenes and in Chromium.

**1. With no signal, one Back too many, or a tap on the mall's name, loses her route.**
- Input: go from Mole Books to Starlight Cinema, step-free, lose the signal, and reach Clock Hall. She has "Fountain · Exits 2–4". Tap "Central Underground" at the top, pick nothing, and press Back.
- Right: "Fountain · Exits 2–4" again. The ticket has Back give her sign "at any junction of that route". NOTES.md has her route forgotten by a new walk, a reload or a newer answer, and she has had none of those.
- Seen: "You need a signal for new directions", with no sign until her signal returns.
- The same happens if she goes Back past her first sign to "Where to?", and then Forward.

**2. With a good signal, staff's change takes down a sign that has minutes to spare.** This looks like bug 2 above, but needs no sleep and no gap in her signal, so try it on that one's fix.
- Input: at 09:00, ask for Exit 4 to Starlight Cinema, step-free. She has "Garden & Cinema", and stays there with her screen on. At 09:10, staff save a closure of the passage from Cinema Foyer to Sunken Garden, 09:20–10:00.
- Right: she keeps her sign, with "Set off before 09:15". Her answers all came promptly, and NOTES.md lets a sign come down only "a few seconds early".
- Seen: it gives way to "Checking the way… New directions will show once you have a signal". With a signal it's back in two seconds. If her signal drops in those, it stays down, and she gets no sign at Sunken Garden either.

### For the owner to decide
I saw each of these. None breaks a written rule beyond doubt, but each could hurt someone.
- **A closure's all-clear can rest on a passage that's shut only for now.** Shut the passage from Clock Hall to East Gallery, and plan a closure of it for next Monday. Staff get the green all-clear. They reopen it, and aren't told that the gallery will have no step-free way out that Monday, unless they open the closure again.
- **"Shut now" doesn't say whom it shuts in.** With East Gallery's stairs shut, shutting its other passage takes one click and shows no warning in its panel. Only the map's overview lists places that are cut off.
- **Staff aren't told if no storefront is an exit or a station.** A new one is a "Shop" unless they change that. With the sample's exits and station listed as shops, the map's overview is green, and so is the check of a closure that cuts off Station Gate. NOTES.md says that such a map gives visitors no warnings about getting out either.
- **A slow double tap skips a sign.** Taps 0.3 seconds apart count once, but taps half a second apart, as from an unsteady hand, count twice. On "I've reached Clock Hall" she's then given Fountain Plaza's sign. On "I'm lost", at 390 × 750, the second tap picks Daily Mart, and she's guided from there.
- **A shopkeeper can copy another storefront,** as README.md allows. Toy Burrow's renamed it "Mole Books" with a Cyrillic "о", and copied its looks. A search for "mole" then lists two rows that read the same, at different junctions. "Joe's" and "Joe’s" can both be saved too, which could happen by accident.
- **If her phone's clock is put back while she has no signal, her sign stays up too long.** I put the page's clock back ten minutes. The sign was still up after its time to set off by, when another phone's had gone.
- **A map from 7ee4b9d with two blank storefront names doesn't open** (I used U+3164 and U+2800). The server refuses to start, names the two rows and changes nothing. One blank name is fine. The message of e71a662 expects this, but NOTES.md says that such a map "still opens", and README.md doesn't warn of it.
