# Reviews

## 2027-01-08, at fa663b0: no bug found

### What was tried

All of it was on the built page, in Chromium.

- **The proved rules, against a separate model.** 244 random diagrams with random lists of converters each got 30 random steps: edits, rewiring, every way to insert, Undo and Redo. After each step the model agreed with the mismatches, offers, ties, prices, losses, the tab's color and the settings shown. That included 24 presses of **Mend more like this**, each with its number and its Undo.
- **Swatches.** Every curve and alpha convention went into every other by a clean chain, at three pairs of depths, and through blends of each. In 16F, conversions and linear blends match the reference. At 8 and 10 bits a conversion is off by at most 4 levels.
- **Files.** One that's empty, cut short or out of range, or has a stage or a wire twice, is refused and costs nothing. A byte-order mark, huge ids and places, and odd names are taken. A download opens again unchanged.
- **Saved work.** Two tabs, a frozen tab, leaving and coming back, a killed browser, full storage, a damaged save, and an example followed by Undo.
- **Controls.** Odd costs, shortcuts inside dialogs and fields, deleting a stage in the middle of a drag, and a phone with touch, long names and 74 converters.
- **Size.** Changing a format takes about 0.5 s with 32 stages, 1.3 s with 92 and 4 s with 302. With 32 stages and 214 converters it takes 0.7 s. Each was timed once.

### For the owner to decide

None of these breaks SPEC.md or README.md, but each could mislead or cost work. All use the stock converters.

1. **Clipped HDR highlights get the all-clear.** Wire a window buffer (PQ 10-bit opaque) through a scaler (sRGB 10-bit opaque) to an output (PQ 10-bit opaque), and press **Insert all clean chains**. The 0 is green, there's no caution, and the swatch "Matches the reference". A real scaler in that format would clip everything above white, but no test picture is brighter than white. Should there be a caution?
2. **The swatch can say "Matches the reference" over a real fault.** The side panel does report each of these.
   - sRGB 16F opaque, wired bare into an sRGB 8-bit opaque output. It's only rounded, where a real one would be noise.
   - Pack to 8-bit and then Pack to 10-bit, between sRGB 10-bit opaque ends. Errors are counted in 8-bit levels.
   - Dark fringes, with every wire mended but Weather icon → Icon zoom left bare. The entry says to expect washed-out colors, but the cloud is pure white, which no curve changes.
3. **Arrowing past Not wired removes a chain.** In Dark fringes, insert all chains, select Icon zoom, and press Up and then Down in **Input**. The source is as it was, but the chain has gone, and the cost falls from 19 to 13. Two Undos bring it back.
4. **Any edit in a second tab ends Undo in the first.** Replace your diagram with an example, and then nudge a stage in another tab. Your diagram can't be got back, though the question said "You can undo this until you leave the page".
5. **A damaged save can't be recovered from the page.** With its last five bytes cut off, the page warns and opens an example. Only the developer tools reach the rest, which includes your converters and their prices.
6. **Pixels that are in fact solid can't go into an opaque blend's bottom layer.** Lay a window over an opaque wallpaper in Lower (Linear 16F premultiplied), and make Lower the bottom layer of Upper (Linear 16F opaque). No chain is offered, though Drop alpha would lose nothing. The only advice is to declare Upper with alpha.
7. **Mend more like this doesn't say when it skips a wire.** A window (sRGB 8-bit straight) feeds an output through Drop alpha, and a blend's bottom layer bare, both sRGB 8-bit opaque. The wires are alike by the ticket's words, but there's no button, since the blend needs the transparency. SPEC.md asks for that, and only the help explains it.

## 2027-01-08, at 23f6149: one small bug

This review looked where the one above didn't. It found no wrong mismatch, chain or loss.

### The bug

**Undo forgets everything but the last 1,000 changes, and nothing says so.**

- **Input.** In Dark fringes, add a blend. Choose **Examples**, **Empty diagram**, **Replace**. Add an output, and click **Also reads other depths** 999 times. Then undo as far as it goes.
- **Right answer.** The diagram of eight stages comes back. The question said "You can undo this until you leave the page", and README.md says "A change can be undone until you leave the page, or edit in another tab".
- **What it did.** Undo stops after 1,000 steps, on the empty diagram, and the replaced one is lost. With 998 clicks it comes back. It takes a very long sitting to meet this.

### What was tried

All of it was on the built page, in Chromium.

- **Stale views.** About 1,600 random clicks, drags and keys went to the board, the settings, the menus and the converter form. After each of the 623 that changed the save, a fresh load of it showed the same stages, wires, marks, panels and swatch pixels. Nothing panicked.
- **Swatches through scalers and faded blends.** 120 random diagrams in 16F, with any zoom and opacity, were given clean chains. All 1,200 stages matched the reference.
- **Saved work.** A save made by a build of the first version (6194ada), with a stock converter's name reused, is carried on and left as it was. A damaged save outlasts the next edit. Blocked storage gets a warning. Only opening a second tab doesn't end Undo.
- **Controls.** Double clicks, composed Japanese text, broken Unicode in a name, costs with commas and other digits, editing in a sorted list, a cancelled touch, and windows from 320 to 5,120 pixels wide.
- **Size.** With 348 converters at widely spread costs, a change of format in Dark fringes takes 0.5 s. With one for every pair of formats, 2,256 in all, it takes 5 s. Each was timed once.

### For the owner to decide

These go on from the seven above. Each was seen on the page, and an owner could have wanted it.

8. **A new converter can hide the very fringe that you're chasing.** Make one that takes sRGB and gives Linear 16F, and leave **Takes alpha** at "any", as the form starts. From sRGB 8-bit premultiplied to Linear 16F premultiplied it's proposed alone, as clean, and the swatch "Matches the reference". It's drawn as if it unpremultiplied first, which a plain decode doesn't. The stock sRGB sampler alone on that wire is 49 levels too dark. Should the form warn of this?
9. **Drop alpha does more than its name says.** Wire Glass window (sRGB 8-bit straight) to an sRGB 8-bit opaque output, and insert Drop alpha, at 1. The swatch matches, since the converter lays the picture over black in linear light. Code that only discards the channel would draw what the bare wire does, which is 68 levels too bright, or 57 too dark if the window is premultiplied. README.md mentions the black, but the page doesn't.
10. **Clearing storage wipes the open diagram too, with no message.** Add a stage, and then clear the site's data, or call `localStorage.clear()` from another page of the same origin. The open page turns into Dark fringes and Undo ends, so there's no chance to download. In the second case a reload brings the work back, but not after one more edit.
11. **Delete and Backspace reach the board from the side panel.** Open a wire's **Add a converter by hand**, type D to find a converter, and press Backspace: the wire and its chain are deleted. With a stage selected, Delete on a row of **Converters** deletes the stage. Undo brings either back.
12. **A stage can hide a chain, and seem to be on its wire.** In an empty diagram add a window buffer, a scaler and a blend, and wire the window to the blend's top layer. As the page places them, the scaler covers the whole chain, and the wire appears to run through it.
13. **A misspelled key in a file is ignored.** A converter with `"takes": {"curv": "pq", "alpha": "straight"}` opens with no warning, and then takes any curve.
