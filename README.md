# Choose Among the Readings

A web page for making an edition of a scripture from copies that disagree. It aligns the copies
syllable by syllable, and shows you each place where they differ. You choose a reading, or call the
difference mere spelling. Copies that share the readings you reject are drawn together in a tentative
family tree, which then has something to say about each later place. The result is an edited text,
with notes that record every variant.

It's written in Stet, whose pages are experimental, and it has only been tried in Chromium. There's
no server. Your work stays in your browser, one text at a time.

    stet run --watch    # serves it at http://127.0.0.1:8080 (needs Node 22.15 or later)
    stet test           # runs the tests
    stet prove          # proves the claims
    stet release        # writes the site to site/dist

## Using it

It opens on a practice text, abridged from the Heart Sūtra, with a gloss at each place for those who
have no Tibetan. There's one in English too. Their copies and slips are made up, so don't cite them.

- **Choose** is the queue. Press a reading's number to choose it, or S and then its number for mere
  spelling. Where a place has both a slip and a spelling, choose, and then press "Call it spelling".
  Where two rejected readings are one slip, use "Join as a spelling of" beside either.
  "Separate it" takes that back.
- **Places** lists every place, to search or filter.
- **Tree** has the family tree, and the evidence for and against each family. Untick a copy there to leave
  it out.
- **Edition** has the text and its notes, and rebuilds any copy from them. The file that you download
  there is plain text, and is also your backup: open it again to get back every copy and verdict.
- **Copies** takes up to 26 copies, typed or as UTF-8 files, all in Tibetan script or all in Wylie.

Tibetan script can be shown in Wylie, which a device with no Tibetan font gets to begin with.
A letter is written as a prefix only where Tibetan spelling allows it to be one, so མཎི is "maNi". A Sanskrit
word that could be a Tibetan syllable is read as one, so གཏེ is "gte".

## Settling a recurring spelling

Once a verdict calls another wording mere spelling, the page offers to do the same wherever that spelling
recurs. The offer is shown with the verdict, names the spellings, and says how many places it would settle.

- The spellings are the printed wording and those that the verdict calls mere spelling, as far as some
  copy still has them there. There's no offer if one of them is an omission, or if it would settle nothing.
- Another place is alike if its surviving copies have at least two of those spellings and no other wording,
  whichever copy has which, and whatever the spacing and punctuation. A copy that's left out of the tree counts.
- Taking the offer calls each open place that's alike mere spelling, and prints the editor's wording with
  the punctuation that it has there. **If no copy has that wording there, the place stays open** and isn't
  counted, since the edition never prints what no copy says.
- **If the copies that have that wording there don't all have it exactly alike, the place stays open** and
  isn't counted either. That goes for spacing, punctuation and encoding, and the choice is the editor's.
- It's one step for Undo. If it settles the place that's showing, the queue moves on to the next open one.
- The settled places have ordinary verdicts, keep their remarks, and can each be reopened alone. No standing
  rule is kept, so a place that appears later starts open.

## Copies with lost leaves

Type `[...]` or `[…]` wherever a copy's text is lost. The page never guesses a loss, so an unmarked gap is
an omission.

- The mark takes the spacing and punctuation after it, so marks with no syllable between them are one
  loss. What comes before it belongs to the last syllable, and is compared as usual. The copy is lost for
  all that the others have between its syllables on either side, which may be nothing.
- Copies are compared only where they survive, and a place is cut where a loss begins or ends. A lost copy
  has no reading, and following its punctuation leaves open the places where it's lost.
- Where no copy survives, the edition prints the first copy's mark once. After it comes the punctuation
  that all the marks have, or a space if they differ in that.
- Each loss has one note, and the text shows where it begins and ends: ⌈D and D⌉ on the screen and in print,
  and ⟦D lost from here⟧ and ⟦D lost to here⟧ in the downloaded file, whose note has the mark as typed.
- Families come only from places where every copy in the tree survives. What's shared at other places is
  listed apart, and counts neither way. Advice goes by each family's surviving members, and names the
  smallest family that fits. A reading that only one copy has is still just that copy's.
- Any copy can be left out of the tree, and put back. That's kept in the browser and can be undone, but
  isn't in the downloaded edition. It lasts until the copy is removed. The copy is still aligned, so it
  still makes places, and if its reading is printed, all the others may be one family.
- Marking or unmarking a loss is a correction like any other, and being lost isn't a new wording. Marks in
  older work and editions take effect when a copy is next saved. **A build from before there were losses
  can't read work that this one has saved,** and refuses an edition that has a loss.
- **Where losses meet and no copy bridges them, the order of what survives is a guess.** Pieces overlap
  where their syllables match, and otherwise the earlier copy's comes first, as far as the marks allow.

## The rules that it keeps

Each rule says which parts of it are proved. These things are **only tested**, for all of them:
- **That the copies are lined up rightly.** The proofs take the places as they're cut. A poor alignment
  can't change a copy, but it can invent a variant or a family, miss a shared slip, or put a fragment
  in the wrong place. The limits are listed below, so read the evidence before you trust a family.
- What counts as "the same words". That's the same syllables, whatever the spacing or punctuation, and in
  any encoding that Unicode calls canonically equivalent. The tests go through every character of Tibetan script.
- Which readings count as omissions.
- All that's drawn, including the notes, the tree, its advice, the offer and the Wylie. Of the edition's
  leaves, it's proved only that none has more than 40 notes.
- That the page doesn't panic or hang.

**Every copy can be rebuilt exactly from the edition and its notes.**
- Proved: aligning the copies loses, adds and moves no byte of any of them. Verdicts, remarks and the
  title change no copy.
- Proved: adding, correcting or removing a copy leaves every other with its letter, name and text. A copy
  is saved with just the name and text that it was given. A correction replaces a copy only if that
  hasn't changed since the form was opened.
- Proved: rebuilding a copy gives all that it says, marks and all. The notes have every reading that isn't
  printed, with just the copies that have it, and the editor's own label, join and remark.
- Proved: the edition's file always opens again, as it was written. It gives back the title, each copy's
  letter, name, text and losses, and every verdict, join and remark.
- Proved: a file opens only if the work agrees with every note that's read from it. There are two exceptions,
  for older editions. If a note rejects the very words which are printed or called mere spelling, that
  reading opens as mere spelling. And a place's joins may be noted afresh, if it has a single quotation mark or
  one of . + - ~ as punctuation. That those are still the editor's joins is only tested.
- Checked on every call: the alignment cuts inside the texts, ends each loss and gives a lost copy no
  text, and a new copy gets a letter of its own. If not, the change stops and nothing is saved.
- Only tested: reading a copy from the form or a file, line endings included, and the browser's downloads
  and storage. So are upgrading older work, keeping remarks when the copies change, opening an edition
  that has gained carriage returns or spaces in its notes, and refusing one that's cut short or whose
  note on a loss doesn't match its text.

**Only shared rejected readings count as evidence of kinship, and spelling variants never do.**
- Proved: every group has at least one place as evidence, and lists none twice. At each of them its members
  share a reading that the editor neither printed nor called mere spelling. To share one is to have the
  same words, or spellings that the editor joined, or a gap that's aligned to begin and end at the same points.
- Proved: a group has all the copies in the tree that share the reading. Wherever two of them share a
  rejected reading at a place, some group has both copies and that place. A place that's called mere
  spelling gives no evidence.
- Proved: only rejected readings can be joined, and never an omission. Joining two also joins all that
  either was joined to. Separating a reading, or calling it mere spelling, takes it out of its join. No
  other join changes.
- Proved: a group is a family just if it has more slips than every group that cuts across it, leaving aside
  what's listed apart. So two families are nested or have no copy in common.
- Proved of a family's count of slips: only that it's from one to the number of its places. **That a dropped
  passage or a moved syllable counts as one slip is only tested.** So is just where a gap ends inside a place.

**A loss is never a reading, and never evidence for or against a family.**
- Proved: a copy is lost at just the places between the two ends of one of its losses. It has no reading
  there to print or note, and at every place two copies that survive do differ.
- Proved: families and groups in doubt rest only on places where every copy in the tree survives. No group
  has a copy that's lost at one of its places, or that's left out.
- Only tested: finding the marks. Also that a left-out copy has no say in the count of slips, and stays out
  when the copies change.

**Without the editor's verdict, the edition prints only what all the surviving copies agree on.**
- Proved: the text between places is in every copy that isn't lost there, and an open place prints nothing.
- Only tested: that where no copy survives, the text is one mark.

**The page never chooses a reading by majority on the editor's behalf.**
- Proved: every place starts open. The edition prints just the reading in a place's verdict, which is one
  that some copy has. A place's readings are in the order of the copies, and not of how many have each.
- Proved, with Stet's experimental model of a page: the work is saved only in these ways.
  - A reading's buttons or its key give a verdict that prints it at the current place, and joins nothing.
    Other buttons reopen a place, move a wording between rejected and mere spelling, or join or separate
    it. None of them changes another place.
  - Following a copy's punctuation settles just the open places where it survives and all the survivors
    have the same words, and prints what that copy has.
  - The offer's button carries the verdict at its own place to the places that it settles, as below.
  - A remark or a title changes no verdict. Leaving a copy out of the tree, or putting it back, changes
    nothing in the edition.
  - When the copies change, a place keeps a verdict only if the editor gave it at the same spot, having
    seen every wording that's there now. The same spot covers the same text in every unchanged copy. Such
    a verdict is always kept, if some copy still has its reading and the spot had just one place.
  - Another text arrives with every place open, or else as its edition's file records it.
  - Undo and Redo bring back a step from the history.
- Only tested: that those buttons and keys act only when they're pressed, and do what their labels say. That
  includes whether a verdict rejects the other readings or calls them mere spelling. So are which step
  Undo brings back, and that one tab doesn't overwrite another's work or drop its own.

**Taking an offer changes no place that was already decided, rejects no reading, and settles just as many
places as it said.**
- Proved: all three. An offer has just the verdict's spellings, and is made just if it would settle a place.
  It settles just the open places that are alike and have the printed wording in only one form, and none if a
  spelling is an omission. Each then prints that wording exactly as every copy that has it there does. No copy
  or remark changes.
- Only tested: where the queue goes next, and that it's one step for Undo.

**The edited text never runs two syllables into one.** That's only tested.

## Where the brief is silent

- A difference in spacing or punctuation alone is a place, and is noted, but is always mere spelling.
- An omission counts as one slip, however long it is and however much the text repeats itself. So, as a rule,
  does a syllable that has moved across six others at most. An open place doesn't split one slip in two.
- Where a passage recurs word for word, an omission is put as late as it can be. **It may still be cut in two
  there,** if that explains several slips of the fuller copy, or be taken for part of a loss in that passage.
- Copies share an omission only if they lack just the same stretch: they leave off at the same point and
  take up again at the same point, whatever their punctuation and whatever is printed. One gap inside or
  overlapping another is no evidence, so **a gap which a later scribe made longer is missed**.
- Wherever a copy is just another with one stretch left out, it's lined up so, in whatever order they were
  added. If that's true of several others, it follows the fullest. **Slips that are more tangled than that may
  make two copies seem kin that aren't:** an omission with another slip beside it, two additions, or
  omissions in a passage that no copy has whole. The notes then give both the same rejected words.
- A slip of one copy's own beside a shared gap doesn't hide it, unless the slip changes the number of
  syllables there, or is a syllable from inside the gap. Either may mean that the gap ends elsewhere.
- Joined readings are one rejected reading for kinship. Each stays rejected, and keeps its own note, which
  names the first in its join. The page never joins readings unasked, and an omission can't be joined,
  even where an early shad leaves it a syllable. Reopening a place ends its joins. If the copies change,
  a join lasts as long as its verdict, among the readings that are left.
- Work and editions from before there were joins open with none. A build from then refuses an edition
  that has a join, and drops the joins from work that it saves.
- A group is a family if it shares more slips than every group that cuts across it. A tie leaves both
  out. The tree has only lost sources, so it never says that one copy was made from another.
- ༀ is the same word as ཨོཾ, and ‘, ’ and ʼ are all Wylie's apostrophe. Work and editions from before that
  was so still open, with nothing newly rejected. Their places are cut as they were, until a copy is saved.
- In Tibetan script a quotation mark is never a letter, and no mark of Wylie's joins two letters. A full stop is
  part of a syllable only between a prefix and y, r, l or w, as in "g.yag", so "ka.a" is two syllables.
  **In Wylie, a single quotation mark that touches a letter can't be told from the letter,** so it counts as
  wording and can make a family. The editor can call it mere spelling.
- Work and editions from when those marks were letters still open, with the same copies and nothing newly
  rejected. If two joined readings now have the same words, their joins become one. **A build from then can't
  read work that this one has saved.**
- In Tibetan script, a mark that's written on a letter is part of its syllable. The editor can call it mere spelling.
- Correcting a copy keeps the endings of the lines before the first change and after the last, even if they're
  mixed. Between those, a line ends as one like it did, or as the one that it replaces or follows. If removing
  lines brings an empty line's line feed up against a carriage return, the empty line's ending changes.
- At each place the edition prints only what some copy says. A conjecture can go in a place's remark.
- Where two verdicts would run two syllables into one, the Edition screen and its printout supply a space,
  or a tsheg in Tibetan script. It belongs to no copy, and isn't in a note, a rebuilt copy or the
  downloaded file. Nothing else is supplied or removed, so **a shad left too early is the editor's affair**.
- **An edition's file has no checksum.** If a note is deleted or a space is added to its text, and the rest
  still adds up, it opens with that copy changed.
- When a copy is added, corrected or removed, a place is reopened if it has a new wording, has lost
  the printed one, or is cut differently. A remark goes if no place has any of its text. The page
  says how many verdicts and remarks have gone, and Undo brings them back.
- A leaf of the edition ends after a line or after a place, and has the notes on its own places. A place is
  never divided, so a very long one makes a long leaf.
- The aligned leaf shows just the two ends of a long place. Its readings are shown whole below.
- The browser asks before you leave, while there's typing that isn't saved yet or a save has failed.
- Tabs share the work. If one has missed another's save, its next change is refused, and it catches up.
  If its own last save had failed, it keeps its unsaved work instead, and refuses every change until it's
  reloaded. It says so, and its edition can still be downloaded. The two tabs' work is never merged.
  A correction to a copy that another tab has changed meanwhile is saved as a new copy.
- A browser keeps about 5 MB. Six copies of 50,000 syllables took under half of that, about three
  seconds to align, and a third of a second for a verdict. Aligning takes twice as long if no copy is whole.
  If a save fails, the page says so.

## Limits

- A short move can count as two or three slips, even that of one syllable across six others.
- Two lines of verse that change places count twice, and two verdicts can drop one of them.
- Neighboring slips that make one place can't be judged apart.
- In copies typed in Wylie, the marks ^, ? and ` count as punctuation.
- A mark beneath a letter, such as U+0F37, gives wrong vowels in Wylie.
- The end of a copy with 2,000 losses may not be aligned.

## The code

In site/src, text/ finds marks, and cuts and aligns syllables, rules/ has the rules and their claims, state/ has what
the page remembers, and views/ draws it. app.stet has the claims about the whole page, and the page's
tests are beside it. rules/proofs/ has the lemmas for the edition's file and its joins.

It uses Stet's look, tabs, dialogs, toasts, tooltips, shortcuts, uploads, icons, undo and data tables.
These parts were left:
- extra/tree_view, since a family tree is drawn whole, with colored lines, and isn't an outline to fold.
- extra/diff_view, which compares two versions, where this page has many.
- extra/data_table for the aligned leaf, whose columns are syllables that run off both its edges.
- extra/zoomable and extra/panes, since the tree and the queue fit the page as they are.
- widgets/menus for the readings to join. There are seldom more than two, and with a menu on its card
  the claim that a reading's buttons print that reading can't be proved.
