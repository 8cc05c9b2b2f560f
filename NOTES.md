# Notes

## Open questions
None.

## Rules that always hold
Who may see and do what:
- **A visitor** never signs in. She sees the storefronts and gets directions, and can change nothing.
- **A shopkeeper** can change only their own storefronts, and only the name and what it looks like. They can't add, remove or move one, list it as an exit, or hand it to someone else.
- **Only staff** can change passages, their hours, closures, junctions and the mall's settings. They also add, move and remove storefronts, say who keeps each, and invite shopkeepers.
- **An admin** is staff who can also give roles, and empty the whole map.
- Only staff can see a closure's reason, who keeps a storefront, or another person's name or email address.

Routes:
- A step-free route never includes stairs, even after replanning. With no signal, that goes for all the stairs that her phone had the chance to hear of.
- Once the guide has been on her screen, on any of its pages, with a good signal for ten seconds after staff's change, she's never sent by a route that the change rules out.
- No route uses a passage that's shut by hand, outside its hours or under a closure, at any moment from when she sets off until she's through it.
- She gets the quickest route that keeps those rules, and is told there's none only if there's none.
- She is shown one sign at a time, and it's the one seen from the end where she stands, with or without a signal.
- A sign is never up once it's too late to follow it. With no signal, that outranks leading her on to the end.
- If she sets off before the time that she's given, and keeps her pace, she's through every passage before it closes.
- With "no route", she's told her first route that comes before this time next week, by the mall's clocks.
- The times that she's told, to set off by, to leave before and of the next route, are exact.

The calendar:
- Each day of a passage's week is closed, open from midnight to midnight, or has an opening and a closing time. At least one day is open.
- Hours that run past midnight belong to the day on which they open, even if the next is closed. Hours that touch or overlap run together, with no closing between.
- A **closure** has one or more passages that exist, a start, a later end, and a reason of up to 80 characters that shows something. It can be saved only once a time zone is chosen, and only if it ends after now.
- Its passages are closed from its start until its end, whatever their hours. Closures may overlap, and one whose start has passed applies at once.
- Its times are dates and minutes on the mall's clocks, and read the same if the time zone is changed. If a change of the clocks skips or repeats its start, the earlier possible moment counts, and for its end, the later.
- "Reopen" undoes only "Shut now", and a closure's end never undoes that.
- Removing a passage takes it out of its closures, and a closure that's left with none goes.

Getting out again:
- She has a **way out** of a junction at a given moment if, asking then with her needs, she'd get a route to some exit or station. One at that same junction counts, and so does a passage that will have opened by then.
- Her **arrival** is now plus her route's minutes, or now if she's there.
- Directions to a place where she'd have no way out, on arrival or up to an hour after, always carry a warning, and no others do. It says that she won't be able to get out, or else the time to leave before.
- With or without a signal, she's warned before she sets off for such a place.
- The time to leave is exact. She has a way out at every moment from her arrival until then, and none at that one.
- With no signal the warning has a limit, since her phone knows only the first time that she'd be shut in after her planned arrival. If she's late, it may warn her though a way out has since opened. If she's early, it doesn't tell her of a wait that ends by her planned arrival.
- A warning never changes which route she gets, since she may work there.
- If she's told "no route" and has no way out from where she stands, she's told that too, and to ask the mall's staff for help, even when a later route is given.
- A map with no exit and no station gives none of these warnings.

The map:
- A passage joins two different junctions that exist, and a storefront stands at one that exists.
- No two passages from a junction have the same sign, or she might take the stairs for the lift.
- No two storefronts have the same name, or she might be guided from the wrong one.
- No name or sign that shows nothing can be newly saved. It gets the message that an empty one does, and so does a person's name.

## Other rules that a user would notice
- The route is planned again at each junction, and every few seconds while she waits. If her sign changes, she's told, and can still say that she followed any earlier one from that junction. Those are forgotten if she reloads, changes her needs or says that she's lost.
- If no answer has come within three seconds of her reaching a junction, she's shown its sign on her **last route,** or "You've arrived", with "No signal. These are your last directions." That goes for Back, "I've found my sign after all" and a storefront that she picks too. Anywhere else she reads "You need a signal for new directions."
- Fresh directions replace those with no tap, and the notice goes. When answers come promptly, she never sees it.
- Her last route is the last that she was sent on this walk, from the junction where she then stood. It serves only the needs that it was planned for. Leaving the walk's screen keeps it. Picking a destination or a reload forgets it, and so does an answer that shows it to be out of date, such as "no route".
- While she has a signal but no sign, as when she's lost or has arrived, staff's changes still reach her last route. It becomes the one that she'd have been sent had they been made first, or is forgotten if there's none. Time passing doesn't change it.
- If her phone loses the connection, a sign is taken off the screen by the time it's too late to follow it. Her times go by the server's clock. They're never late, however slow an answer, and after a prompt one they're early by a few seconds at most. If she'd seen it, she can still say that she had set off, and go on from the next junction. Until then it stays up, even if staff shut its passage.
- After eight seconds with no word from the server, each of her screens says "No signal" beside the mall's name, and the directions that are up are marked as her last. No notice ever lies over her sign, her warning or her buttons.
- The warning about getting out names her destination, and is above the button that takes her on, with every sign and on "You've arrived". It goes by when she'd now arrive. So it appears and changes as time passes, with or without a signal, as does her time to set off.
- The exit that she's offered with "no route" is never a station, though a station counts as a way out.
- She has to be through a passage before it closes, and not just as it does.
- Every passage on a route is open when it's planned, so she never waits at a shutter.
- Her next route is "at 16:00" if it's today, "tomorrow at 07:00", or else "on Monday 8 March at 07:00", by the mall's date.
- Each passage can be walked both ways, in the same time.
- The same hours every day take one entry. No hours may open and close at the same time.
- Staff have a list of current and coming closures, earliest start first, and can edit or cancel any.
- A closure's end has to read later than its start, even in an hour that the clocks repeat.
- The staff's map and table tell apart a passage that's shut by hand, under a closure, or outside its hours. If it's more than one, they show the first of those. Its panel shows its week and its closures.
- Before saving a closure, staff see each junction that, at some moment of it from now on, has a way to an exit or a station without it and none with it. They also see which others that's true of for a step-free way. They can still save it, once that has been shown. At each moment, with it and without it, this counts as closed the passages that are shut by hand, outside their hours or under another closure. Walking minutes don't count. "Without it" means not having it at all, even when it's being edited.
- Staff may rename any storefront, since a wrong name misleads visitors, and exits and toilets have no shopkeeper.
- Her choices of step-free and extra time stay on, on her device and in the walk's address, until she turns them off. Going Back to an address that has one turns it on again.
- "Extra time" allows half as long again for each passage, rounded up to a whole minute.
- Opening hours go by the mall's time zone, which staff have to choose before they can enter any.
- If a change of the clocks skips or repeats the closing time of a passage's hours, the earlier of the two possible moments counts. A passage is never open while the clocks show a time outside its hours, so one that opens in a repeated hour closes again as they go back. One whose opening time is skipped is open as soon as the clocks have jumped.
- Names and signs are compared without regard to case, spacing or characters that can't be seen.
- A map that was saved with a blank name or sign still opens. That can be renamed, and until it is, it doesn't stop any other change.
- A junction can't be removed while it has passages or storefronts.
- Nobody joins by themselves. Withdrawing an invitation leaves that person's storefronts with no shopkeeper.
- The sample mall can be loaded only while the map is empty. If no time zone has been chosen, it takes that of the staff's device, which stays after the map is emptied.
