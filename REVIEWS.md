# Reviews

## 2027-01-09, of a73405e
Two bugs, both on touch screens. I found none in the colony's rules.

To see either in a page test, call `add_gpu()` and `add_touch_screen()` on a blank tab, then resize it and visit the page. I also saw both under `stet run`, in Chromium's touch emulation, but had no real phone. With a mouse, neither shows in the ten window sizes that I compared.

### Bug 1. On a tablet, or a phone on its side, the last buttons are off the screen
- **Input.** Open the page on a touch screen of 915 by 412.
- **Right answer.** Every control can be tapped, since README.md offers them all and there's no keyboard. "Count every drop" is where a viewer sees SPEC.md's conservation, and "How it works" has the only "Start a new colony".
- **What it did.** The toolbar is 1,009 pixels wide. "Count every drop" is at 911 to 955, and "How it works" at 959 to 1,003. A swipe doesn't bring them in.
- **Other sizes.** "How it works" is wholly off the screen at 740 by 360, 800 by 360, 932 by 430, 820 by 1180 and 1024 by 768. Only 4 of its 44 pixels show at 768 by 1024, and 10 at 844 by 390. At 1280 by 800 the toolbar fits, but overlaps "Zoom in".

### Bug 2. On an upright phone, the toolbar covers the foot of the ant's card
- **Input.** On a touch screen of 390 by 780, tap a worker. Then tap "Follow a drop", and wait until it's digested.
- **Right answer.** The card shows what she holds, and its "Follow another" can be tapped. README.md has the card show an ant's load and her marked drops, and the ticket's case 7 has the take-back button overlap no panel.
- **What it did.** The toolbar takes three rows, and covers the card's last 58 pixels. The worker's gauge and "10 of 12 drops: 8 rose, 2 gold" are under it. So is all of "Follow another", and a tap on its middle hits the blue syrup's button.
- **Other sizes.** It covers 58 pixels at 320 by 568, 360 by 640, 393 by 852, 412 by 915 and 430 by 932 too, and 10 at 375 by 667 and 667 by 375. At 320 by 568 the take-back button itself overlaps the card, so case 7 fails there.

### For the owner to decide
These may be deliberate, but could hurt a viewer.
- **In a famine, a slip can only be taken back for a few seconds.** Turn Refill off at 0 s, and pour at (500, 180) at 400 s. After 2 s, Z would take back 1,161 drops, after 4 s 603, and after 6 s none. README.md says that sips stay, but a spoiled famine is what the ticket set out to cure.
- **Z can be disabled while the trace shows most of that drip in its puddle.** With Refill off at 0 s, pour four gold drips at (500, 180), and then a traced fifth. After 12 s there's nothing to take back, while the panel has 926 of its drops in puddles. That follows README.md's rule about sips.
- **Two easy ways to pour by mistake.** A click on the chart goes through it, and pours 1,200 drops if the sky or the meadow is behind. Holding D pours a drip at each repeat of the key: ten repeats poured 13,200 drops in all, and only the last drip can be taken back.
- **README.md's figures for a young colony's traffic are only for the crowd beside the west hall.** With any of the other five, the first colony is 1.22 to 1.31 times as busy as its twin, not 1.4. In the next colony, the four lower crowds give 1.35 to 1.48, not 1.5, and the one by the east cellar gives only 1.47 times the minute before. Traffic did rise in all twelve runs.

### What I tried that held
- 80 sessions of 400 random steps, with pours, traces, takings back, crowds and followed drops. The table and the trace's panel always added up, a followed drop was always in an ant who had one, and an untraced twin's syrup stayed the same.
- Fifteen minutes with six crowds and a famine, checking each belly's limit and each forager's decision at every tick.
- 140 runs with crowds and famines at random times, 60 of them with heavy pouring on one side. In a minute with over 300 hungry, the jars gained 49 drops at most.
- Two hours of one colony, through plenty, six crowds, a 25-minute famine and recovery. A flood of 9,000 drips, and then a traced one that was taken back.
- On the page: tracing and taking back twice while paused, losing the GPU with a drip in the air, a new colony in the middle of a trace, and 150 random steps.

## 2027-01-09, of 5f1c8d6
A second look, at the camera, the keys, the browser and the gaps that README.md names. One small bug, and none in the colony's rules. The program hasn't changed since the review above, so its two bugs are still open.

### Bug 3. "Show all" is grayed out while the meadow is off the screen
- **Input.** At 1280 by 800, click the queen, at (650, 686). Wait 3 s, and click "Zoom out" three times.
- **Right answer.** Either the whole world shows, or "Show all" is offered, since it's the control that brings the rest into view.
- **What it did.** The queen stays in the middle. The top 358 of the world's 1,000 units are off the screen, with the meadow, both gates and most of both halls. "Zoom out" and "Show all" are both gray, with `aria-disabled="true"`. A viewer isn't stuck: Escape goes back, and the gray "Show all" does still work if it's clicked.

### For the owner to decide
- **A forager's card says "She'll stay in until she's empty", and she usually doesn't.** It's only true of her meetings so far, and she has had none as she comes in. From 60 to 360 s in the first colony, 354 stays had that line at some point. In 299 of them she went out with syrup, as much as 29 drops.
- **A drip at the meadow's end can lie there for over ten minutes.** With Refill on, trace one at the far left at 120 s. None is sipped in 29 s, and 479 drops are still in the puddle after 599 s. One that's poured by a gate is gone within 29 s.
- **More slips.** Holding C opens a chamber at each repeat of the key, so all six go in five repeats, and only a new colony undoes that. At 1280 by 800, a double click on "Stop tracing" pours a drip, and so does a click on the title.
- **While paused, the chart doesn't count a new crowd.** Pause and add two. It says "0 hungry" until time runs again, and then 480.
- **In high contrast, the syrups that aren't chosen are blank buttons** in a window under 900 wide, where they have no words. I saw that at 800 by 500, with Chromium emulating `forced-colors`. The card's gauge is blank too.

### What I tried that held
- **Where things are, which isn't proved.** Six more colonies ran for 15 minutes each, with crowds, famines, pours and takings back at random. No drop passed between chambers, or between mouths over 7 units apart, and no ant took 13 s over a tunnel.
- **Each caste,** through plenty, a 12-minute famine and recovery, with no crowd and with six. The queen and the larvae were fed, and every jar gave all of its syrup back.
- **The ticket's "same colony as today".** Six five-minute sessions of random play with nothing taken back gave the same places and drops, ten times a second, as at 037415c.
- **Following a drop.** With Refill on, all of 9,000 started in a forager. Forty that I followed to the end were digested within 263 s. Two hundred new colonies in a row each took a trace, a crowd and a followed drop.
- **In Chromium, under `stet run`.** With a mouse, no panel overlapped another or left the window in 528 sizes from 320 by 320 up, with the trace folded, unfolded and closed. The keys still worked after a focused button went or was disabled. Pinches and canceled touches poured nothing. It survived a window of 1 by 1, and Refill's switch stayed true through a lost GPU.
- **Speed and memory.** With six crowds, a trace and "Speed up", a frame took about 7 ms of the page's time, and memory was flat over 15 of the colony's minutes. That was with drawing off, so a real GPU is still unmeasured. The release build ran too, and traced and took back a drip.
