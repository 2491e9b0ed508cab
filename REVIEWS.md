# Reviews

Bugs 1, 2, 5 and 6 have since been fixed, and so has the gap about a wrong key being called leading.

## 2027-01-09, of 82a834e

I played the built page in Chromium, with the frames and keys on a clock that I held. "Before" is
the same take at 3b0fd38, before takes could end early. Times are in ms from the end of the count,
and all three seats are people's. Each card below was made with Make a card, and kept.

I tried most of the ticket's cases, the latest start at half speed, silence, a stuck key, false
starts and slips, and the busiest card with Slowly and drumming, whose longest frame took 0.6
seconds. I also tried odd names, a second tab, keys in dialogs, a drag off a key, and double clicks
at five window sizes. Through the rules alone, I copied the nine at every pace from five starts, and
5,847 random cards at a random pace and start. I didn't listen to the voice.

### Bugs, worst first

**1. An exact copy is cut off after a false start, if the part opens with a rest.**
- Card: Pitch has J and Mouth has ↓, from 0 to 2,000. Breath has D from 1,000 to 2,000, and D from
  3,000 to 3,600.
- Take: all three copy it exactly from the count, taking half as long again. So Breath has D from
  1,500 to 3,000, and from 4,500 to 5,400. Breath also taps S from 500 to 700, while waiting.
- Right: Breath is heard to the last note. README.md, as reviewed, called it proved that an exact
  copy is heard out "after any false start". The ticket ends a take early only once everyone has
  plainly reached their last note. Before, this got "It's alive! 291 of 300 points."
- Seen: it ends at 4,000, before Breath's last note, with 261 of 300. Breath gets 61 and "missed 2".
  It also ends at 4,000 if the false start is D from 0 to 300, along with the others. And it does at
  the card's own pace, if the copy starts at 1,200 and the false start is D from 1,500 to 1,800.

**2. A false start that never touches the last key can cut off a good take.**
- Card: D, J and ↓ from 0 to 600. F, K and → from 600 to 1,200. D, J and ↓ from 2,200 to 2,800.
- Take: S, H and ← are tapped from 0 to 200. Then come D, J and ↓ from 1,000 to 1,500, F, K and →
  from 1,500 to 2,300, and D, J and ↓ from 3,300 to 3,900. Without the tap, that gets 291.
- Right: it's heard out, since nobody had reached their last note, and the ticket says that any
  other take ends when it did. README.md's Limits allow this only for a slip on the part's last key,
  or "a false start that reached that key". Before, it got "It's alive! 264 of 300 points."
- Seen: it ends at 3,200, before anyone's last note, with 183 of 300 and "missed 2" on every row.

**3. An exact copy still waits 5.8 seconds, though its last note is nothing like its first.**
- Card: Breath has S from 0 to 300, and S from 3,000 to 5,000. Pitch has H and then K at those
  times. Mouth has ↓ from 0 to 3,000, and → from there to 5,000.
- Take: an exact copy from the count.
- Right: it ends at 5,800, as it does if Breath's last key is F. README.md's exception is for latest
  notes that could be a fresh copy "at an allowed pace". This last note lasts 2,000, and a fresh
  copy's first note would last 600 at most. So this isn't the README's open question.
- Seen: it says "Sing!" until 10,800, just as before the ticket.

**4. After a double click on Listen, Space throws the draft away.**
- In a window of 390 by 844, or 700 by 900, record a draft and click Record again. While it's
  recording, double-click the middle of Listen. Then press Space.
- Right: the draft stays, and Space records again, as README.md says it does while there's a draft.
- Seen: the focus is left on Discard, so the draft is gone, unasked, and Sigh is shown. With a
  finger at 390 by 844, two taps on that spot lose it too, if they're half a second or more apart.
  At 1,280 by 900, a double click on Cancel likewise leaves Space opening Keep's dialog.

### Known gaps, for the owner to decide

README.md gives each of these, and each can cost someone a take, a wait or a draft.
- **One brush of the last key can end a take.** The card has D, J and ↓ from 0 to 600, and F from
  1,700 to 2,300. It's copied from 500, taking half as long again, and Breath brushes F from 1,300
  to 1,400. It ends at 2,700, before the last note, with 250. Before, it got 295 and came alive.
- **One slip can bring back the whole wait.** "Wait for it" ends at 12,200, and not 5,800, if Breath
  ends on D in place of F. It does too if Breath misses the first note and plays the last exactly.
- **A part that ends as it began waits too,** which is the README's open question. With S from 0 to
  600 and from 4,000 to 4,600, an exact copy ends at 11,800.
- **Record again can't be undone.** If Space is pressed and nobody sings, a good draft is replaced
  by "Nothing was heard" 3 seconds after the count.
- **Drumming is "On time".** On the busiest card, all three rows said so, with 16 points each.
- **An early start loses points.** An exact Sigh that starts a second early gets 262, and is told
  that it was off the card's rhythm.

Two of the README's figures are a little narrow. Copies of kept cards lost points at up to 93% of
the card's time, and not just 75%, though never more than 4. And from some starts, Gasp gets the
longer wait in copies that take up to 97% longer, or 85% with Slowly, and not just 70%.

## 2027-01-09, a second look, at 749d468

The review above was mostly of when takes end, so this one is of the judging, the storage and the
controls. Times and seats are as above, and the bugs are numbered on from there. I saw each of them
in the built page, in Chromium.

Through the rules alone, two people copied a card exactly while the third was early, late or at
another pace. That was 7,128 takes of the nine, and about 12,500 of random kept cards. On the page,
I recorded and kept 44 messy cards, copied each from my own working of the tidying rule, and played
each with the page in a seat. Those were all right. I also tried building a card a seat at a time,
wrong keys, blocked and damaged storage, Change keys with odd keys, Tab and Enter, four fingers at
once, forced colors and 16 widths. I didn't listen to the voice, or try a real phone.

### Bugs, worst first

**5. On a kept card, a player who's exact is blamed for another's lag, or loses a star for it.**
- Card: Breath has S from 0 to 1,000. Mouth has → from 0 to 1,000, and ↓ from there to 3,500. Pitch
  has J from 2,000 to 3,500.
- Take: Pitch and Mouth copy it exactly from the count. Breath is 300 late, from 300 to 1,300.
- Right: "Breath lagged", and the other two get 100 and are on time. SPEC.md says that the ribbons
  show who led and who lagged, and README.md that "two who agree outvote the third". If the page
  sings Pitch, that's just what is said, and Breath gets 61.
- Seen: "It's alive! 280 of 300 points. Mouth led. You took 8% less time, which is fine." Mouth gets
  90 and "Led by 160 ms". Breath gets 94, "On time", and a star that's saved.
- Another card has S from 0 to 500, and then J and → from 500 to 1,000. With Breath 300 late again,
  Breath is named, but Pitch and Mouth get 80 each for exact copies, and no stars.
- With one player 200 or 300 out, an exact player was named in 184 of 9,468 takes of random cards.
  None of those cards had all three parts both starting and ending together. It never happened on
  the nine.

**6. With forced colors, as in Windows' high contrast, the stars and the moving line are wrong.**
- Turn on `forced-colors: active`, play Sigh with Mouth 200 late, and press Listen.
- Right: a card that was never sung shows no earned star. The line and the marks can be seen, since
  the page says to "come in when the line reaches your first key".
- Seen: every card but the chosen one shows three solid black stars, earned or not. The line is
  white on white, except where it crosses ink. The dots and arrows are gone, though figures stay.

**7. Escape doesn't stop a take while a tooltip is showing.**
- Start a take, move the mouse onto a card or Mute until its tip shows, and press Escape.
- Right: "Escape stops a take", as README.md says.
- Seen: the take goes on, and it takes a second Escape to stop it.

**8. Try again sticks out of the card, in a window from 770 to about 815 pixels wide.**
- Finish a take in a window of 770 by 1,100, or on an upright tablet of 800 by 1,280.
- Right: the buttons stay on the card, as they do at 768 and at 850.
- Seen: the button hangs 33 pixels over the card's edge at 770, and 13 at 800. At 770 and 780 its
  end is off the screen, and the page scrolls sideways. It still works.

### Known gaps, for the owner to decide

The first two follow from rules in README.md. It doesn't mention the others.
- **A wrong key can be called leading.** On Sigh, Mouth holds ← for the whole card, and so comes in
  and lets go exactly with the others. It's told "Led by 720 ms, missed 1", and the summary says
  "Mouth led." Breath, holding D in place of the first F, is told "Led by 240 ms, missed 1".
- **Coming in early on Record again can delete another part's last note.** A draft's Breath has S,
  D from 3,000, and F from 5,700 to 6,000. The page takes Breath and Mouth, and Pitch records from
  100 before the count. The 6 seconds run out early, and the F is gone, with no warning or undo.
- **One damaged best hides all of the nine's.** With Sigh's saved as 900, Wow's three stars are gone
  too, with no notice, and the next take saves over them. A kept card's damage harms no other.
- **The notice that saving failed covers five keys** at 800 by 390, including all of Pitch's, until
  it's dismissed. It came after the first take, with storage blocked.
