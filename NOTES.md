# Notes

## Open questions
None.

## Rules that always hold
Who may see and do what:
- **A visitor** never signs in. She sees the storefronts and gets directions, and can change nothing.
- **A shopkeeper** can change only the name and the looks of their own storefronts.
- **Only staff** can change passages, their hours, closures, junctions and the mall's settings. They also add, move, rename and remove any storefront, say what kind it is and who keeps it, and invite people. Nobody joins by themselves.
- **An admin** is staff who can also give roles, and empty the whole map.
- Only staff can see a closure's reason, who keeps a storefront, or another person's name or email address.

Routes:
- A step-free route never includes stairs, even after replanning. With no signal, that goes for all the stairs that her phone had the chance to hear of.
- No route uses a passage that's shut by hand, outside its hours or under a closure, at any moment from when she sets off until she's through it. So she never waits at a shutter, and it isn't enough to be through just as it closes.
- She gets the quickest route that keeps those rules, and is told there's none only if there's none. She's then told exactly when her first route comes, if that's before this time next week by the mall's clocks.
- She is shown one sign at a time, and it's the one seen from the end where she stands, with or without a signal.
- A sign's **time to set off** is exact, and is shown as it draws near, with or without a signal. If she sets off before it and keeps her pace, she's through every passage before it closes. With no signal the sign stays up until then, even if staff shut its passage, and never longer, even if that leaves her with none. That goes by the server's clock, so it's never late, however slow an answer, and after a prompt one it's a few seconds early at most. If she'd seen the sign, she can still say that she had set off, and go on from the next junction.
- Once the guide has been on her screen, on any of its pages, with a good signal for ten seconds after staff's change, she's never sent by a route that the change rules out.

Getting out again:
- She has a **way out** of a junction at a given moment if, asking then with her needs, she'd get a route to some exit or station. One at that same junction counts, and so does a passage that will have opened by then. A map with no exit and no station gives none of the warnings below.
- Her **arrival** is now plus her route's minutes, or now if she's there.
- Directions to a place where she'd have no way out, on arrival or up to an hour after, always carry a **warning,** and no others do. It's above the button that takes her on, with every sign and on "You've arrived". It names her destination, and says that she won't be able to get out, or else gives the first moment at which she'd have no way out as the time to leave before. It never changes which route she gets, since she may work there.
- The warning goes by when she'd now arrive, so it appears and changes as time passes, with or without a signal. But with none, her phone knows only the first time that she'd be shut in after her planned arrival. If she's late, it may warn her though a way out has since opened. If she's early, it doesn't tell her of a wait that ends by her planned arrival.
- If she's told "no route" and has no way out from where she stands, she's told that too, and to ask the mall's staff for help, even when a later route is given.

The calendar:
- Each day of a passage's week is closed, open from midnight to midnight, or has an opening time and a different closing time. At least one day is open.
- Hours that run past midnight belong to the day on which they open, even if the next is closed. Hours that touch or overlap run together, with no closing between.
- A **closure** has one or more passages that exist, a start, an end that reads later, and a reason of up to 80 characters that shows something. It can be saved only if it ends after now.
- Its passages are closed from its start until its end, whatever their hours. Closures may overlap, and one whose start has passed applies at once.
- Hours and closures go by the mall's clocks, so staff have to choose a time zone before they can enter either. A closure's dates and minutes read the same if the zone is changed.
- If a change of the clocks skips or repeats a closing time or a closure's start, the earlier possible moment counts, and for a closure's end, the later. A passage is never open while the clocks show a time outside its hours, so one that opens in a repeated hour closes again as they go back. One whose opening time is skipped is open as soon as the clocks have jumped.
- "Reopen" undoes only "Shut now", and a closure's end never undoes that.
- Removing a passage takes it out of its closures, and a closure that's left with none goes.

The map:
- A passage joins two different junctions that exist, and a storefront stands at one that exists. So a junction can't be removed while it has either.
- No two passages from a junction have the same sign, or she might take the stairs for the lift. No two storefronts have the same name, or she might be guided from the wrong one. Names and signs are compared without regard to case, spacing or characters that can't be seen.
- No name or sign that shows nothing can be newly saved. It gets the message that an empty one does, and so does a person's name.

## Other rules that a user would notice
For a visitor:
- The route is planned again at each junction, and every few seconds while she waits. If she's then sent by another passage, she's told, and can still say that she followed any earlier sign from that junction. Those are forgotten if she reloads, changes her needs or says that she's lost. A sign that's reworded on the same passage isn't announced.
- Each passage can be walked both ways, in the same time. "Extra time" allows half as long again for each, rounded up to a whole minute.
- Her choices of step-free and extra time stay on, on her device and in the walk's address, until she turns them off. Going Back to an address that has one turns it on again.
- With "no route", her next one is "at 16:00" if it's today, "tomorrow at 07:00", or else "on Monday 8 March at 07:00", by the mall's date. The exit that she's offered is never a station.

When she has no signal:
- Her **last route** is the last that she was sent on this walk, from the junction where she then stood. It serves only the needs that it was planned for. Leaving the walk's screen keeps it. Picking a destination or a reload forgets it, and so does an answer that shows it to be out of date, such as "no route". While she has a signal but no sign, as when she's lost or has arrived, it becomes the route that she'd have been sent had staff's changes been made first, or is forgotten if there's none. Time passing doesn't change it.
- If no answer has come within three seconds of her reaching a junction, she's shown its sign on her last route, or "You've arrived", with "No signal. These are your last directions." That goes for Back, "I've found my sign after all" and a storefront that she picks too. Anywhere else she reads "You need a signal for new directions." Fresh directions replace either with no tap, and with prompt answers she sees neither.
- After eight seconds with no word from the server, each of her screens says "No signal" beside the mall's name, and the directions that are up are marked as her last. No notice ever lies over her sign, her warning or her buttons.

For staff:
- They have a list of current and coming closures, earliest start first, and can edit or cancel any.
- Their map and table tell apart a passage that's shut by hand, under a closure, or outside its hours. If it's more than one, they show the first of those. Its panel shows its week and its closures.
- Before saving a closure, they see each junction that, at some moment of it from now on, has a way to an exit or a station without it and none with it. They also see which others that's true of for a step-free way. They can still save it, once that has been shown. At each moment, with it and without it, this counts as closed the passages that are shut by hand, outside their hours or under another closure. Walking minutes don't count. "Without it" means not having it at all, even when it's being edited.
- A blank name or sign that's already saved can be renamed, and until it is, it doesn't stop the map from opening or any other change. But an old map with two blank storefront names may not open, since they now count as the same name.
- Withdrawing an invitation leaves that person's storefronts with no shopkeeper.
- The sample mall can be loaded only while the map is empty. If no time zone has been chosen, it takes that of the staff's device, which stays after the map is emptied.
