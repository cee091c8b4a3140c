# Choose Among the Readings

A web page for making an edition of a scripture from copies that disagree. It aligns the copies
syllable by syllable, and shows you each place where they differ. You choose a reading, or call the
difference mere spelling. Copies that share the readings you reject are drawn together in a tentative
family tree, which then has something to say about each later place. The result is an edited text,
with notes that record every variant.

It's written in Stet, whose pages are experimental, and it has only been tried in Chromium. There's
no server. Your work stays in your browser, one text at a time.

    stet run --watch    # serves it at http://127.0.0.1:8080 (needs Node 22.15 or later)
    stet test           # runs the tests
    stet prove          # proves the claims
    stet release        # writes the site to site/dist

## Using it

It opens on a practice text, abridged from the Heart Sūtra, with a gloss at each place for those who
have no Tibetan. There's one in English too. Their copies and slips are made up, so don't cite them.

- **Choose** is the queue. Press a reading's number to choose it, or S and then its number for mere
  spelling. Where a place has both a slip and a spelling, choose, and then press "Call it spelling".
- **Places** lists every place, to search or filter.
- **Tree** has the family tree, and the evidence for and against each family.
- **Edition** has the text and its notes, and rebuilds any copy from them. The file that you download
  there is plain text, and is also your backup: open it again to get back every copy and verdict.
- **Copies** takes up to 26 copies, typed or as UTF-8 files, all in Tibetan script or all in Wylie.

Tibetan script can be shown in Wylie, which a device with no Tibetan font gets to begin with.

## The rules that it keeps

**Every copy can be rebuilt exactly from the edition and its notes.**
- Proved: collating loses, adds and moves no byte of any copy, however poor the alignment. Verdicts
  and remarks change no copy. Rebuilding a copy from the edition and its notes gives all that it says.
- Only tested: writing the edition to a file and reading it back, reading a copy's file, saving in
  the browser, and drawing the notes.

**Only shared rejected readings count as evidence of kinship, and spelling variants never do.**
- Proved: each family has at least one place as evidence. At every such place, all its members have
  the same words, which the editor neither printed nor called mere spelling. A family's count of slips
  is at most the number of those places. A place that's called mere spelling gives no evidence. Any
  two families are nested or apart.
- Only tested: what "the same words" means (the same syllables, whatever the spacing, punctuation or
  Unicode encoding), that no evidence is missed, which group wins a conflict, and the drawing and its
  advice.

**The page never chooses a reading by majority on the editor's behalf.**
- Proved: every place starts open. The edition prints just the reading in a place's verdict, which is
  one that some copy has, and prints none at an open place. A verdict on one place changes no other.
  Following a copy's punctuation settles only open places where all the copies have the same words,
  and prints what that copy has. When the copies change, each verdict that's kept is one that the
  editor gave, at a place that had every wording which is there now.
- Only tested: that a kept verdict is at the same spot in the text, that the buttons and keys give
  the verdict that they name, and that readings are listed in the order of the copies.

The proofs are about calls that return. That the page doesn't panic or hang is only tested, and so is
the quality of the alignment and of the Wylie.

## Where the brief is silent

- A difference in spacing or punctuation alone is a place, and is noted, but is always mere spelling.
- A dropped line counts as one slip, and so do syllables that have changed places nearby.
- A group is a family if it shares more slips than every group that cuts across it. A tie leaves both
  out. The tree has only lost sources, so it never says that one copy was made from another.
- Two rejected readings are shared only if they're spelled alike.
- The edition prints only what some copy says. A conjecture can go in a place's remark.
- When a copy is added, corrected or removed, a place is reopened if it has a new wording, has lost
  the printed one, or is cut differently. A remark goes if its place does. Undo brings them back.
- A browser keeps about 5 MB. Six copies of 50,000 syllables took under half of that, about three
  seconds to align, and a third of a second for a verdict. If a save fails, the page says so.

## The code

In site/src, text/ cuts and aligns syllables, rules/ has the rules and their claims, state/ has what
the page remembers, and views/ draws it. The page's tests are beside app.stet.

It uses Stet's look, tabs, dialogs, toasts, tooltips, shortcuts, uploads, icons, undo and data tables.
These parts were left:
- extra/tree_view, since a family tree is drawn whole, with colored lines, and isn't an outline to fold.
- extra/diff_view, which compares two versions, where this page has many.
- extra/data_table for the aligned leaf, whose columns are syllables that run off both its edges.
- extra/zoomable and extra/panes, since the tree and the queue fit the page as they are.
