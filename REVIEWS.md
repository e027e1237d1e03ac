# Reviews

## 2027-01-08, at fa663b0: no bug found

### What was tried

All of it was on the built page, in Chromium.

- **The proved rules, against a separate model.** 244 random diagrams with random lists of converters each got 30 random steps: edits, rewiring, every way to insert, Undo and Redo. After each step the model agreed with the mismatches, offers, ties, prices, losses, the tab's color and the settings shown. That included 24 presses of **Mend more like this**, each with its number and its Undo.
- **Swatches.** Every curve and alpha convention went into every other by a clean chain, at three pairs of depths, and through blends of each. In 16F, conversions and linear blends match the reference. At 8 and 10 bits a conversion is off by at most 4 levels.
- **Files.** One that's empty, cut short or out of range, or has a stage or a wire twice, is refused and costs nothing. A byte-order mark, huge ids and places, and odd names are taken. A download opens again unchanged.
- **Saved work.** Two tabs, a frozen tab, leaving and coming back, a killed browser, full storage, a damaged save, and an example followed by Undo.
- **Controls.** Odd costs, shortcuts inside dialogs and fields, deleting a stage in the middle of a drag, and a phone with touch, long names and 74 converters.
- **Size.** Changing a format takes about 0.5 s with 32 stages, 1.3 s with 92 and 4 s with 302. With 32 stages and 214 converters it takes 0.7 s. Each was timed once.

### For the owner to decide

None of these breaks SPEC.md or README.md, but each could mislead or cost work. All use the stock converters.

1. **Clipped HDR highlights get the all-clear.** Wire a window buffer (PQ 10-bit opaque) through a scaler (sRGB 10-bit opaque) to an output (PQ 10-bit opaque), and press **Insert all clean chains**. The 0 is green, there's no caution, and the swatch "Matches the reference". A real scaler in that format would clip everything above white, but no test picture is brighter than white. Should there be a caution?
2. **The swatch can say "Matches the reference" over a real fault.** The side panel does report each of these.
   - sRGB 16F opaque, wired bare into an sRGB 8-bit opaque output. It's only rounded, where a real one would be noise.
   - Pack to 8-bit and then Pack to 10-bit, between sRGB 10-bit opaque ends. Errors are counted in 8-bit levels.
   - Dark fringes, with every wire mended but Weather icon → Icon zoom left bare. The entry says to expect washed-out colors, but the cloud is pure white, which no curve changes.
3. **Arrowing past Not wired removes a chain.** In Dark fringes, insert all chains, select Icon zoom, and press Up and then Down in **Input**. The source is as it was, but the chain has gone, and the cost falls from 19 to 13. Two Undos bring it back.
4. **Any edit in a second tab ends Undo in the first.** Replace your diagram with an example, and then nudge a stage in another tab. Your diagram can't be got back, though the question said "You can undo this until you leave the page".
5. **A damaged save can't be recovered from the page.** With its last five bytes cut off, the page warns and opens an example. Only the developer tools reach the rest, which includes your converters and their prices.
6. **Pixels that are in fact solid can't go into an opaque blend's bottom layer.** Lay a window over an opaque wallpaper in Lower (Linear 16F premultiplied), and make Lower the bottom layer of Upper (Linear 16F opaque). No chain is offered, though Drop alpha would lose nothing. The only advice is to declare Upper with alpha.
7. **Mend more like this doesn't say when it skips a wire.** A window (sRGB 8-bit straight) feeds an output through Drop alpha, and a blend's bottom layer bare, both sRGB 8-bit opaque. The wires are alike by the ticket's words, but there's no button, since the blend needs the transparency. SPEC.md asks for that, and only the help explains it.
