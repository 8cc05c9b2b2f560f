# Notes

## Open questions
The brief is silent on these. Each line says what the app does today.

- **Should she be warned if she won't be able to get out again?** She isn't. In the sample, a step-free visitor who sets off at 20:56 is led to Thread & Needle, where the only step-free way out closes a minute after she arrives. She's then told that there'll be a route at 07:00. The alternative is to warn her, or to refuse such a walk.
- **Can an exit have stairs or a closing time of its own?** No. She's led to its junction, even if she asked for step-free, so staff have to draw any stairs or shutter as a passage before it.
- **Should a sign stay up with no signal?** It does, until its time to set off by, if it has one. The page says that it's out of date, which can take 40 seconds, but she isn't told if staff shut the passage or find stairs on it. Taking it down sooner would leave her with no sign wherever the signal is poor.
- **Should staff approve a shopkeeper's new name?** They don't. Only a name that's already in use is refused, so a shop can call itself "Exit 5", copy another's name in look-alike letters, or use one that shows as blank.
- **Is reaching the end of a passage just as it closes in time?** No. She has to be through before.
- **May a route count on a passage that opens while she walks?** No. Every passage on it is open when it's planned, so she never waits at a shutter. If there's no route, she's told when there will be one, if that's within a day.
- **May staff rename a shopkeeper's storefront?** Yes, since a wrong name misleads visitors, and exits and toilets have no shopkeeper.
- **Do closing times differ by the day of the week?** No. They're the same every day, and staff shut a passage by hand for anything else.
- **Are there one-way passages?** No. Each can be walked both ways, in the same time.

## Rules that always hold
Who may see and do what:
- **A visitor** never signs in. She sees the storefronts and gets directions, and can change nothing.
- **A shopkeeper** can change only their own storefronts, and only the name and what it looks like. They can't add, remove or move one, list it as an exit, or hand it to someone else.
- **Only staff** can change passages, junctions and the mall's settings. They also add, move and remove storefronts, say who keeps each, and invite shopkeepers.
- **An admin** is staff who can also give roles, and empty the whole map.
- Only staff can see who keeps a storefront, or another person's name or email address.

Routes:
- A step-free route never includes stairs, even after replanning.
- No route uses a passage that is closed, or that will close before she gets through it.
- She gets the quickest route that keeps those rules, and is told there's none only if there's none.
- She is shown one sign at a time, and it's the one seen from the end where she stands.
- If she sets off before the time that she's given, and keeps her pace, she's through every passage before it closes.

The map:
- A passage joins two different junctions that exist, and a storefront stands at one that exists.
- No two passages from a junction have the same sign, or she might take the stairs for the lift.
- No two storefronts have the same name, or she might be guided from the wrong one.

## Other rules that a user would notice
- The route is planned again at each junction, and every few seconds while she waits. If her sign changes, she's told, and can still say that she followed any earlier one from that junction. Those are forgotten if she reloads, changes her needs or says that she's lost.
- If her phone loses the connection, a sign is taken off the screen by the time it's too late to follow it. That may be a few seconds early, since an answer is taken to be as old as it could be.
- Her choices of step-free and extra time stay on, on her device and in the walk's address, until she turns them off. Going Back to an address that has one turns it on again.
- "Extra time" allows half as long again for each passage, rounded up to a whole minute.
- Opening hours go by the mall's time zone, which staff have to choose before they can enter any. They may run past midnight.
- If a change of the clocks skips or repeats a closing time, the earlier of the two possible moments counts. A passage is never open while the clocks show a time outside its hours, so one that opens in a repeated hour closes again as they go back. One whose opening time is skipped is open as soon as the clocks have jumped.
- Names and signs are compared without regard to case, spacing or characters that can't be seen.
- A junction can't be removed while it has passages or storefronts.
- Nobody joins by themselves. Withdrawing an invitation leaves that person's storefronts with no shopkeeper.
- The sample mall can be loaded only while the map is empty. If no time zone has been chosen, it takes that of the staff's device, which stays after the map is emptied.
