# Reviews

Bugs 1, 2, 3, 5, 6 and 9 have since been fixed, and so has the gap about single quotation marks in Tibetan script.

## 2027-01-09, at b12dd95

I drove the built page in Chromium: verdicts, keys, the offer, double clicks, remarks, Undo, two tabs,
full storage, downloads, printing, and up to 26 copies of 50,000 syllables. I also ran the rules on
20,000 drawn sets of odd copies with losses, and on the Heart Sūtra with made-up slips. Nothing panicked
or hung, every copy that I rebuilt from its file was exact, and I found no fault in the offer.
Each bug below was seen on the page.

Several use this **litany** of 100 lines and 2,550 syllables, which repeats itself as scriptures do:

    terms = "gzugs,tshor ba,'du shes,'du byed,rnam par shes pa,mig,rna ba,sna,lce,lus".split(",")
    kinds = "rtag pa,mi rtag pa,bde ba,sdug bsngal,bdag,bdag med pa,zhi ba,stong pa,mtshan ma,smon pa".split(",")
    lines = [f"rab 'byor {t} {k} ni byang chub sems dpa' ma yin no// de ci'i phyir zhe na/ {t} ni stong pa'i phyir ro//\n"
             for k in kinds for t in terms]

### Bugs, worst first

**1. One long omission becomes dozens of shared slips, and hides real ones.**
- Input: A is the litany. B and C both leave out lines 34 to 55, which are 559 syllables. Choose A everywhere.
- Right: one place, and B C share one slip. README.md says that a dropped line is one slip.
- Seen: 47 places, and "B C, 47 slips, Family α". The notes give B and C variants that they don't have,
  such as "bdag med pa" for "sdug bsngal".
- Now add D, the whole litany, and give C and D "min" for "yin" in their last five lines. C D should be the
  family, by five slips to one, and it is if the omission ends at line 48. With the longer omission, B C
  is the family and C D isn't listed at all.
- Run through the rules alone, 237 of the 1,050 omissions of 5 to 16 lines counted as two or three slips,
  and every one of 30 to 59 lines as more than one. So did some of 700 syllables in a text with no refrain.

**2. Two copies that drop different phrases are made a family.**
- Input: these three, choosing A at both places.

      A  tshor ba dang/ 'du shes dang/ 'du byed dang/ rnam par shes pa
      B  tshor ba dang/ 'du shes dang/ rnam par shes pa
      C  tshor ba dang/ 'du byed dang/ rnam par shes pa

- Right: no group. B lacks 'du byed and C lacks 'du shes, and README.md says that copies share an omission
  only if they lack just the same stretch. Its warning is about three omissions, and here there are two.
- Seen: "Evidence that B C descend from one source, α". The note says that both omit "'du byed dang/",
  which C has. With B and C swapped there's no group.
- Of 1,922 pairs of nearby eye-skips in the practice text, in Wylie, 45 made a false family.

**3. A fragment is set in the wrong place if the first copy omits its passage.**
- Input: B is "w1 w2 … w400". A is the same without w101 to w300. C is "[...] w151 w152 … w250 [...]".
- Right: C agrees with B from w151 to w250. That's what happens if A and B are swapped.
- Seen: C is "lost from w1 to w384", and its 100 syllables are an addition after w384 that A and B omit.
- In the litany the mistake looks plausible. Let A lack lines 31 to 40, B be whole, and C be lines 34 to 37
  between two marks. C is set against lines 4 to 7, with four false variants, "sdug bsngal" for "rtag pa".

**4. The end of a long copy with many losses isn't aligned.**
- Input: A is "w1 … w40000". B is the same, but each line of 20 has "[...]" for its last five, as if an
  edge were burnt.
- Right: no places, since they agree wherever B survives. That's so with 30,000 syllables.
- Seen: 499 places. From w30021 on, each of B's lines is an addition that A omits.

**5. After a failed save, a tab says that it has caught up when it hasn't, and erases another tab's work.**
- Input: open two tabs on three copies of 50,000 syllables. In the first, add 23 more, so that the save
  fails. In the second, write a remark and give a verdict, which are saved. In the first, give a verdict,
  and then remove copies until the work fits.
- Right: the remark and verdict survive, or the editor is told that they'll go. README.md says that a tab
  which has missed another's save catches up.
- Seen: the verdict is refused with "This tab has now caught up", but the tab still shows only its own
  work. Once three copies are removed it saves that. The remark is then gone from storage, the second
  tab shows the first's work, and it has nothing to undo.

**6. Common Sanskrit words are written wrongly in Wylie.**
- Input: a reading "བཛྲ་མཧཱ་མཎྜལ་མནྟྲ", shown in Wylie, as it always is at first on a device with no Tibetan font.
- Right: each has an a after its first letter, as in "badz+ra mahA maN+Dal man+t+ra".
- Seen: "bdzra mhA mN+Dal mn+t+ra".

**7. In copies that are typed in Wylie, some marks on letters count as punctuation.**
- Input: ``ka pha^ ga k? nga hU~M` ca`` against `ka pha ga k nga hU~M ca`.
- Right: three differences of wording, as the same marks are in Tibetan script. README.md says that a
  mark that's written on a letter is part of its syllable, and the page itself writes them in this way.
- Seen: "Only the punctuation differs", so none can be rejected, and following a copy settles all three.

### Known gaps, for the owner to decide

README.md names each of these. I tried them, and they could hurt an editor.
- **Fragments that don't meet may be merged.** Lines 1 to 5 of the litany with a mark after them, and lines
  51 to 55 with a mark before, become one passage with five variants. The edition has five lines for ten,
  and the editor has no way to pull them apart.
- **A damaged edition can open as a different text.** With "ka kha ga", "ka khi ga" and "ka khu ga", choose
  A and delete C's note from the file. It opens with "rebuilt its copies", and C now says "ka kha ga".
- **A gap that a later scribe made longer is no evidence.** Against "ka kha ga nga ca cha ja", the copies
  "ka kha ca cha ja" and "ka kha cha ja" make no group.
- **Two verdicts can print a shad inside a sentence.** With "sems med do/ lus", "sems med/ lus" and
  "sems med de/ lus", choosing B and then A prints "sems med/ do/ lus", with no warning.

## 2027-01-09, second review, at 5550514

I looked where the review above didn't, and number on from it. The code hasn't changed since then.
In Chromium I tried work and editions from two older builds, a killed browser, saved work that can't be
read, keys typed ahead or behind a dialog, unsaved remarks, the search, and long copies that stop early or
are in the wrong script. On the rules alone I tried additions, doubled and moved syllables, corrections far
from a verdict, left-out copies, and losses that meet. Nothing panicked, and no work was lost.
Each bug below was seen on the page. Choose A at every place, unless it says otherwise.

### Bugs, worst first

**8. Two copies with different slips at one spot are made a family.** None of these has two omissions, as bug 2 does.
- Input: B and C each double a different syllable.

      A  bcom ldan 'das rgyal po'i khab
      B  bcom ldan ldan 'das rgyal po'i khab
      C  bcom bcom ldan 'das rgyal po'i khab

- Right: no group, since they share no slip. That's what happens if B and C are swapped.
- Seen: "B C, 1 slip, Family α". The notes say that C has "bcom" for "ldan", and that both add "ldan".
- The same family appears if one copy swaps two syllables and the other drops one: "las kyang gzugs gzhan
  ma yin", "las gzugs kyang gzhan ma yin" and "las gzugs gzhan ma yin". Both are said to have "gzugs" for "kyang".
- It also appears if each scribe adds a colophon of their own. Let A be "rdzogs so//", B go on with "dge slong
  blo bzang gis bris//", and C with "sbyin bdag tshe ring gis bzhengs//". The evidence is the one word "gis".
- Run through the rules alone on the Heart Sūtra in Wylie, 203 of 406 pairs of neighboring doublings made a
  false group, and 612 of 1,218 pairs of a swap and a nearby omission.

**9. If one copy stops early, the Edition screen freezes the page for a minute and a half.**
- Input: six copies of 50,000 syllables. The last stops after 100, with no mark, as when its typing has just begun.

      copies = [[("x" if i % 60 == 10 * k else "w") + str(i) + ("/\n" if i % 10 == 9 else " ")
                 for i in range(50000)] for k in range(6)]
      copies[5] = copies[5][:100]

- Right: it opens at once. It takes 0.1 seconds if that copy ends with "[...]", and README.md allows an unmarked gap.
- Seen: the page froze for 84 seconds, and for 91 on the next visit. The only way to download a backup is on
  that screen. All the rest of the text is one leaf, 313,000 pixels tall, with its 8,320 notes at the very end.
- With 20,000 syllables it's 12 seconds. If the copy stops halfway, the screen opens, and freezes for 24
  seconds on scrolling to the end.

**10. One small change of order counts as two or three slips, and can outweigh a real family.**
- Input: B and C move "mig dang" across four syllables. C and D share two other slips.

      A  mig dang sna dang lce dang lus med/ thos pa dus gcig na
      B  sna dang lce dang mig dang lus med/ thos pa dus gcig na
      C  sna dang lce dang mig dang lus med/ thob pa dus gnyis na
      D  mig dang sna dang lce dang lus med/ thob pa dus gnyis na

- Right: one move is one slip, so C D is the family, by two slips to one.
- Seen: "B C, 3 slips, Family α", and C D is "Outweighed by B C".
- README.md promises one slip for a syllable that has moved across six others at most, and that fails too. Let A
  be "stong pa nyid gzugs so// gzugs las stong pa nyid gzhan". In B and C, move the first "nyid" across six, to
  give "stong pa gzugs so// gzugs las stong pa nyid nyid gzhan". They share 2 slips. Of 2,448 such moves, 11 did so.

**11. Ordinary Tibetan words get wrong vowels in Wylie if they have a mark beneath.**
- Input: "ཆོ༷ས་ས༷ངས་རྒྱ༵ས་བད༷ག", shown in Wylie. Commentaries use these marks, U+0F37 and U+0F35, for the root text.
- Right: "chos sangs rgyas bdag", with the marks shown in some way.
- Seen: "cho༷sa sa༷ngas rgya༵sa bad༷ga".
- Encodings that the page calls the same word are also written differently. Hūṃ is "hU~M" with U+0F71 U+0F74,
  but "huA~M" with those two in the other order. Kṛta is "kr-ita" with U+0FB2 U+0F80, but "kaྲྀta" with U+0F76.

### Known gaps, for the owner to decide

These follow from rules in README.md. I tried them, and they could hurt an editor.
- **Two lines of verse that change places are two slips, and one line can drop out.** A line has seven
  syllables, and a move may cross only six. Let A be "sdig pa ci yang mi bya zhing// dge ba phun sum tshogs par
  spyad// rang gi sems ni yongs su 'dul// 'di ni sangs rgyas bstan pa yin//", and swap the middle lines in B and C.
  They share 2 slips. Choosing A and then B prints three lines, with no warning, though every copy has four.
- **Neighboring slips can't be judged apart.** If A and B have "thos ba", and C and D have "thob pa", that's
  one place. The editor can't print "thos pa", and only one of the two families can be found.
- **Single quotation marks count as words, even in Tibetan script.** Against "ཞེས་‘ཆོས་’གསུངས།", two copies of
  "ཞེས་ཆོས་གསུངས།" become a family. With double quotation marks, only the punctuation differs.
