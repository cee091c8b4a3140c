# Choose Among the Readings

This is a web page for making an edition of a scripture from copies that disagree. It lines the copies up
syllable by syllable and shows you each difference, and you decide what to print. Copies that share the
mistakes you reject are drawn together in a tentative family tree, which informs your later choices. The
result is an edited text, with notes that record every variant.

There's no server, and your work stays in your browser, one text at a time. The page is written in Stet,
whose pages are experimental, and it has only been tried in Chromium.

    stet run --watch    # serves it at http://127.0.0.1:8080 (needs Node 22.15 or later)
    stet test           # runs the tests
    stet prove          # proves the claims
    stet release        # writes the site to site/dist

## The words it uses

- A **copy** is one version of the text, and is known by a letter. It's typed in Tibetan script or in
  **Wylie**, which writes Tibetan in Roman letters. A **tsheg** parts syllables, and a **shad** ends a
  clause.
- A **place** is a spot where the copies differ, and a **reading** is exactly what one copy has there. A
  reading's **wording** is its syllables, whatever their spacing, punctuation or encoding.
- A place is **open** until you give a **verdict**. That prints one reading, and each other wording is
  either **rejected** or called **mere spelling**. You can also write a **remark** for the notes.
- A **slip** is one mistake of a scribe's, which you've rejected. It may run through several places.
- A **join** is your word that two rejected readings are one slip, spelled in two ways.
- A **group** is the copies that share a slip. Two groups **cut across** each other if they overlap and
  neither is inside the other. A **family** is a group that the tree draws from one vanished source.
- An **omission** is text that a scribe dropped. A **loss** is text that the copy no longer has, as when a
  leaf is torn. An omission is a reading, but a loss never is.

## Making an edition

The page opens on a practice text from the Heart Sūtra, with a gloss at each place, and there's another in
English. Their copies and slips are made up, so don't cite them. Here is a small edition from the start.

1. Go to **Copies**, press "Begin a new text", and type Refuge as the title.
2. For each of these, press "Type or paste a copy", type its name and text, and press "Save and align".

       Derge      sangs rgyas chos dang tshogs kyi mchog rnams la
       Narthang   sang rgyas chos dang tshogs kyi mchog la
       Lhasa      sang rgyas chos dang tshogs gyi mchog la

3. Go to **Choose**, which has a queue of three places. Press 1 to choose "sangs" over "sang". Press S and
   then 1 to print "kyi" and call "gyi" mere spelling. Press 1 to choose "rnams" over its omission.
4. Go to **Tree**. B and C are family α, because they share two slips, at places 1 and 3.
5. Go to **Edition**, and press "Download the edition". You get "Refuge (edition).txt":

       An edition made with Choose Among the Readings
       In the text, ⟦7 x⟧ prints x at place 7, and ⟦7?⟧ is a place that's still open.
       To rebuild a copy, put in each reading that the notes give for it.

       TITLE
       "Refuge"

       COPIES
       A "Derge"
       B "Narthang"
       C "Lhasa"

       TEXT
       ⟦1 sangs ⟧rgyas chos dang tshogs ⟦2 kyi ⟧mchog ⟦3 rnams ⟧la

       NOTES
       1 rejected in B C "sang "
       2 spelling in C "gyi "
       3 rejected in B C ""

       END

That file is also your backup, which you can open under Copies. The Edition screen can rebuild any copy from
it, and **Places** lists every place, to search or filter.

## The rules

### Copies and wordings

- A text has up to 26 copies, typed or in UTF-8 files, all in Tibetan script or all in Wylie.
- A difference in spacing or punctuation alone is a place, and is noted, but is always mere spelling.
- Encodings that Unicode calls canonically equivalent are the same wording. So are ༀ and ཨོཾ, and ‘, ’ and ʼ
  are all Wylie's apostrophe.
- In Tibetan script, a mark that's written on a letter is part of its syllable, though you can call it mere
  spelling. A quotation mark is never a letter there, and no mark of Wylie's joins two letters.
- A full stop is part of a syllable only between a prefix and y, r, l or w. So "g.yag" is one syllable, and
  "ka.a" is two.
- Tibetan script can be shown in Wylie, which a device with no Tibetan font gets to begin with. A letter is
  written as a prefix only where Tibetan spelling allows it, so མཎི is "maNi". A Sanskrit word that could be
  a Tibetan syllable is read as one, so གཏེ is "gte".

### Verdicts and joins

- The edition prints only what some copy says, so a conjecture has to go in a remark.
- Where a place has both a slip and a spelling, choose a reading and then press "Call it spelling".
- Following one copy's punctuation settles each open place where it survives and only punctuation differs.
- "Join as a spelling of" makes a join, and "Separate it" takes that back. Only rejected readings can be
  joined, and never unasked. An omission can't be, even where an early shad leaves it a syllable.
- Joined readings are one reading for kinship. Each stays rejected, and keeps its own note, which names the
  first in its join. Joining two also joins all that either was joined to. Calling one mere spelling takes
  it out, and reopening the place ends its joins.

### Settling a recurring spelling

Once a verdict calls another wording mere spelling, the page shows an **offer** to do the same wherever that
spelling recurs. It names the spellings, and says how many places it would settle.

- The spellings are the printed wording and those called mere spelling, as far as some copy still has them
  there. There's no offer if one of them is an omission, or if it would settle nothing.
- It settles an open place whose surviving copies have the printed wording, another of the spellings and
  nothing else. It doesn't matter which copy has which, and a copy that's left out of the tree counts.
- It prints your wording with the punctuation that it has there. If the copies that have that wording don't
  all have it exactly alike, in spacing, punctuation and encoding, the place stays open and isn't counted.
- It's one step for Undo. If it settles the place that's showing, the queue moves on to the next open one.
- The settled places have ordinary verdicts, keep their remarks, and can each be reopened alone. No standing
  rule is kept, so a place that appears later starts open.

### Slips and families

- A group is a family if it shares more slips than every group that cuts across it, and a tie leaves both in
  doubt. The tree never says that one copy was made from another.
- An omission counts as one slip, however long it is. So, as a rule, does a syllable that has moved across
  six others at most. An open place doesn't split one slip in two.
- Wherever a copy is just another that lacks one stretch, it's lined up so, in whatever order they were
  added. If that's true of several others, it follows the fullest. Where a passage recurs word for word, the
  omission is put as late as it can be.
- Copies share a reading if they have the same wording, or joined ones. They share an omission only if they
  leave off at the same point and take up again at the same point, whatever their punctuation and whatever
  is printed. One copy's own slip beside it doesn't hide it, unless that changes the number of syllables
  there or is a syllable from inside the omission.
- Untick a copy under Tree to **leave it out** of the tree, until you put it back or remove it. That's kept
  in the browser and can be undone, but isn't in the downloaded edition. The copy is still aligned, so it
  still makes places, and if its reading is printed, all the others may be one family.

### Losses

Type `[...]` or `[…]` wherever a copy's text is lost. The page never guesses a loss, so an unmarked gap is
an omission.

- The mark takes the spacing and punctuation after it, so marks with no syllable between them are one loss.
  What comes before it belongs to the last syllable, and is compared as usual. The copy is lost for all that
  the others have between its syllables on either side, which may be nothing.
- Copies are compared only where they survive, and a place is cut where a loss begins or ends.
- Families come only from places where every copy in the tree survives. What's shared at other places is
  **listed apart**, and counts neither way.
- The advice beside a reading goes by each family's surviving members, and names the smallest family that
  fits. A reading that only one copy has is still just that copy's.
- Where no copy survives, the edition prints the first copy's mark once. After it comes the punctuation that
  all the marks have, or a space if they differ in that.
- Each loss has one note. Its ends are shown as ⌈D and D⌉ on the screen and in print. The file has
  ⟦D lost from here⟧ and ⟦D lost to here⟧, and its note has the mark as typed.

### What's drawn

- The edition is shown in leaves. Each ends after a line or a place, and has the notes on its own places.
- Where two verdicts would run two syllables into one, the Edition screen and its printout supply a space,
  or a tsheg in Tibetan script. It belongs to no copy, and isn't in a note, a rebuilt copy or the file.
- The aligned copies in the queue show just the two ends of a long place, and its readings are whole below.

### Changing the copies

- When a copy is added, corrected or removed, a place is reopened if it has a new wording, no longer has the
  printed one, or is cut differently. A join lasts as long as its verdict, among the readings that are left.
- A remark goes if no place has any of its text. The page says how many verdicts and remarks have gone, and
  Undo brings them back.
- Marking or unmarking a loss is a correction like any other, and being lost isn't a new wording.
- A correction keeps the endings of the lines before the first change and after the last, even if they're
  mixed. Between those, a line ends as one like it did, or as the one that it replaces or follows. If
  removing lines brings an empty line's line feed up against a carriage return, that line's ending changes.

### Saving

- An edition still opens if it has gained carriage returns, or spaces in its notes. It's refused if it's cut
  short, or if its notes don't add up.
- The page says so if a save fails. The browser asks before you leave, while that's so or there's typing
  that isn't saved yet.
- Tabs share the work. If one has missed another's save, its next change is refused, and it catches up. If
  its own last save had failed, it keeps its unsaved work instead, says so, and refuses every change until
  it's reloaded. Its edition can still be downloaded, but the two tabs' work is never merged.
- A correction to a copy that another tab has changed meanwhile is saved as a new copy.

### Older work and older builds

Work and editions from earlier builds still open, with the same copies and nothing newly rejected. Their
places stay cut as they were until a copy is next saved, and only then do any marks of loss take effect.

- Those from before there were joins open with none.
- Earlier builds took ༀ, quotation marks and the marks . + - ~ differently. A rejected reading that now has
  the same wording as the printed one, or as a mere spelling, opens as mere spelling. If two joined readings
  now have the same wording, their joins become one. An edition's joins are noted afresh only where a single
  quotation mark or one of those four marks is punctuation.
- A build from before those changes, or from before there were losses, can't read work that this one has
  saved. A build refuses an edition with joins or losses if it's from before they existed, and one from
  before joins drops them from any work that it saves.

## What's proved, and what's only tested

These promises are **proved**, for every input.

- **Every copy can be rebuilt exactly from the edition and its notes.** Aligning, verdicts, remarks and the
  title change no byte of a copy. A copy is saved with just the name and text that it was given, and
  changing one changes no other. The notes have every reading that isn't printed, with just the copies that
  have it, and your own label, join and remark.
- **The edition's file always opens again,** with its title, copies, losses, verdicts, joins and remarks. A
  file opens only if the work agrees with every note, apart from the changes to older editions above.
- **Only shared rejected readings count as evidence of kinship, and spelling variants never do.** A group
  has just the copies in the tree that share such a reading at each of its places, and no such place is
  missed or listed twice. Its count of slips is from one to the number of its places. Given those counts,
  the families are just as the rule above says, so any two are nested or have no copy in common. Joining and
  separating keep the rules above, and change no other join.
- **A loss is never a reading, and never evidence for or against a family.** A copy is lost at just the
  places between the ends of its losses, and at every place two surviving copies differ. No group has a copy
  that's left out, or lost at one of its places.
- **The page never chooses a reading by majority on your behalf.** Every place starts open and prints
  nothing, and then prints just the reading in your verdict. The text between places is in every surviving
  copy. Readings are listed in the order of the copies, and not of how many have each.
- **The work is saved only by the actions described here.** A reading's buttons or key print that
  reading at the current place, and join nothing. Reopening, joining, separating or relabeling changes only
  its own place, and following a copy's punctuation settles just the places given above. A remark or a title
  changes no verdict, and leaving a copy out changes nothing in the edition. Another text arrives with every
  place open, or as its file records it. Undo and Redo bring back a step from the history. This rests on
  Stet's experimental model of a page.
- **When the copies change, a verdict stays only where you gave it,** having seen every wording that's there
  now, at a spot that covers the same text in every unchanged copy. Such a verdict is always kept, if some
  copy still has its reading and the spot had just one place. A correction never replaces a copy that has
  changed since its form was opened.
- **Taking an offer changes no decided place, rejects no reading, and settles as many places as it said.**
  Its spellings, the places that it settles and what they print are as given above.
- **No leaf has more than 40 notes.**

It's **checked on every call** that the alignment cuts inside the texts, ends each loss and gives a lost
copy no text, and that a new copy gets a letter of its own. If not, the change stops and nothing is saved.

Everything else is **only tested**, and these parts matter most.

- The proofs take the places as they're cut. A poor alignment can't change a copy, but it can invent a
  variant or a family, miss a shared slip, or misplace a fragment. So read the evidence before you trust a
  family.
- They also trust the page to tell which readings have the same wording, which are omissions, where those
  end, and where the marks of loss are.
- Tests alone show that an omission or a move counts as one slip, and that a left-out copy has no say in
  that.
- They alone cover all that's drawn, and that buttons and keys act only when pressed and do what their
  labels say, such as rejecting the other readings. The same goes for which step Undo brings back.
- They alone cover typing, files, line endings, storage, tabs, older work and its joins, keeping remarks
  when the copies change, and that the page doesn't panic or hang.

## Limits

- A short move can count as two or three slips, even that of one syllable across six others.
- Two lines of verse that change places count twice, and two verdicts can drop one of them.
- Neighboring slips that make one place can't be judged apart.
- Tangled slips may make two copies seem kin that aren't, and the notes then give both the same rejected
  words. Examples are an omission with another slip beside it, two additions, and omissions in a passage
  that no copy has whole.
- One omission inside or overlapping another is no evidence, so one that a later scribe made longer is
  missed.
- Where a passage recurs word for word, an omission may be cut in two, if that explains several slips of the
  fuller copy. It may also be taken for part of a loss in that passage.
- Where losses meet and no copy bridges them, the order of what survives is a guess. Pieces overlap where
  their syllables match, and otherwise the earlier copy's comes first, as far as the marks allow.
- The end of a copy with 2,000 losses may not be aligned.
- In copies typed in Wylie, the marks ^, ? and ` count as punctuation.
- In Wylie, a single quotation mark that touches a letter counts as wording, and can make a family. You can
  call it mere spelling.
- A mark beneath a letter, such as U+0F37, gives wrong vowels in Wylie.
- Two verdicts can leave a shad too early in a sentence, since the page removes no punctuation, and supplies
  none but a space or tsheg between syllables.
- An edition's file has no checksum. If a note is deleted or a space is added to its text, and the rest
  still adds up, it opens with that copy changed.
- A place is never divided, so a very long one makes a long leaf.
- A browser keeps about 5 MB. Six copies of 50,000 syllables took under half of that, about three seconds to
  align, and a third of a second for a verdict. Aligning takes twice as long if no copy is whole.

## The code

In site/src, text/ cuts and aligns syllables, in stages that text/alignment.stet lists. rules/ has the rules
and their claims, with the longer proofs in rules/proofs/ and all the older forms in rules/older_forms.stet.
state/ has what the page remembers, and views/ draws it. app.stet has the claims about the whole page, and
the page's tests are beside it. One of them, readme.tests, follows the example above.

The page uses Stet's look, tabs, dialogs, toasts, tooltips, shortcuts, uploads, icons, undo and data tables.
It leaves these parts:
- extra/tree_view is an outline to fold, but a family tree is drawn whole, with colored lines.
- extra/diff_view compares two versions, and this page has many.
- extra/data_table doesn't suit the aligned copies, whose columns are syllables that run off both edges.
- extra/zoomable and extra/panes aren't needed, since the tree and the queue fit the page as they are.
- widgets/menus isn't used for the readings to join. There are seldom more than two, and with a menu on its
  card the claim that a reading's buttons print that reading can't be proved.
