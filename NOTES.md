# Notes

## Open questions
None.

## Rules that always hold
Who may see and do what:
- **A visitor** never signs in. She sees the storefronts and gets directions, and can change nothing.
- **A shopkeeper** can change only their own storefronts, and only the name and what it looks like. They can't add, remove or move one, list it as an exit, or hand it to someone else.
- **Only staff** can change passages, junctions and the mall's settings. They also add, move and remove storefronts, say who keeps each, and invite shopkeepers.
- **An admin** is staff who can also give roles, and empty the whole map.
- Only staff can see who keeps a storefront, or another person's name or email address.

Routes:
- A step-free route never includes stairs, even after replanning.
- No route uses a passage that is closed, or that will close before she gets through it.
- She gets the quickest route that keeps those rules, and is told there's none only if there's none.
- She is shown one sign at a time, and it's the one seen from the end where she stands.
- If she sets off before the time that she's given, and keeps her pace, she's through every passage before it closes.

Getting out again:
- She has a **way out** of a junction at a given moment if, asking then with her needs, she'd get a route to some exit or station. One at that same junction counts, and so does a passage that will have opened by then.
- Her **arrival** is now plus her route's minutes, or now if she's there.
- Directions to a place where she'd have no way out, on arrival or up to an hour after, always carry a warning, and no others do. It says that she won't be able to get out, or else the time to leave before.
- That time is exact. She has a way out at every moment from her arrival until then, and none at that one.
- A warning never changes which route she gets, since she may work there.
- If she's told "no route" and has no way out from where she stands, she's told that too, and to ask the mall's staff for help, even when a later route is given.
- A map with no exit and no station gives none of these warnings.

The map:
- A passage joins two different junctions that exist, and a storefront stands at one that exists.
- No two passages from a junction have the same sign, or she might take the stairs for the lift.
- No two storefronts have the same name, or she might be guided from the wrong one.
- No name or sign that shows nothing can be newly saved. It gets the message that an empty one does, and so does a person's name.

## Other rules that a user would notice
- The route is planned again at each junction, and every few seconds while she waits. If her sign changes, she's told, and can still say that she followed any earlier one from that junction. Those are forgotten if she reloads, changes her needs or says that she's lost.
- If her phone loses the connection, a sign is taken off the screen by the time it's too late to follow it. That may be a few seconds early, since an answer is taken to be as old as it could be. Until then it stays up, even if staff shut its passage, and the page says that it's out of date, which can take 40 seconds.
- The warning about getting out names her destination, and is above the button that takes her on, with every sign and on "You've arrived". With no signal it stays up for as long as they do.
- The exit that she's offered with "no route" is never a station, though a station counts as a way out.
- She has to be through a passage before it closes, and not just as it does.
- Every passage on a route is open when it's planned, so she never waits at a shutter. If there's no route, she's told when there will be one, if that's within a day.
- Each passage can be walked both ways, in the same time. Its hours are the same every day, and staff shut it by hand for anything else.
- Staff may rename any storefront, since a wrong name misleads visitors, and exits and toilets have no shopkeeper.
- Her choices of step-free and extra time stay on, on her device and in the walk's address, until she turns them off. Going Back to an address that has one turns it on again.
- "Extra time" allows half as long again for each passage, rounded up to a whole minute.
- Opening hours go by the mall's time zone, which staff have to choose before they can enter any. They may run past midnight.
- If a change of the clocks skips or repeats a closing time, the earlier of the two possible moments counts. A passage is never open while the clocks show a time outside its hours, so one that opens in a repeated hour closes again as they go back. One whose opening time is skipped is open as soon as the clocks have jumped.
- Names and signs are compared without regard to case, spacing or characters that can't be seen.
- A map that was saved with a blank name or sign still opens. That can be renamed, and until it is, it doesn't stop any other change.
- A junction can't be removed while it has passages or storefronts.
- Nobody joins by themselves. Withdrawing an invitation leaves that person's storefronts with no shopkeeper.
- The sample mall can be loaded only while the map is empty. If no time zone has been chosen, it takes that of the staff's device, which stays after the map is emptied.
