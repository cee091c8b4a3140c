// The family tree at full size, with the evidence for it and against it.
import fields
import extra/data_table
import ../rules/stemma { Kin, Stemma, family_name }
import ../rules/testimony { Testimony }
import ../rules/work { Witness, Work, sigla, sigla_are }
import ../state/desk
import ../state/screens
import ./advice { who_is_left_out }
import ./family_tree { FamilyTree }

data Row { copies: Text, slips: Int, finding: Text, places: List<Int> }

Row is fields.Fields

const columns = [
  data_table.column("copies", "Group"),
  data_table.column("slips", "Shared slips", numeric: true),
  data_table.column("finding", "What it suggests"),
  data_table.column("places", "Places", sortable: false),
]

// A group that's listed apart. Its places are sorted by who is lost there.
data ApartRow { copies: Text, slips: Int, places: List<WhereLost> }
data WhereLost { who: Text, places: List<Int> }

ApartRow is fields.Fields

const apart_columns = [
  data_table.column("copies", "Group"),
  data_table.column("slips", "Shared slips", numeric: true),
  data_table.column("places", "Places", sortable: false),
]

pub view TreeScreen() {
  live found = rows(desk.stemma, desk.work.witnesses)
  live table = data_table.table(@found, row => row.copies, columns)

  <div class="kinship">
    <section>
      <h2>"A tentative family tree"</h2>
      <div class="leaf drawing">
        <FamilyTree class="large" stemma={desk.stemma} witnesses={desk.work.witnesses} hues={[]}>
          view label(witness) { {desk.work.witnesses[witness].name} }
        </FamilyTree>
      </div>
      <p class="muted">
        "The gold dot is the source of all the copies, and each Greek letter is a lost copy from which "
        "a family descends. A copy that hangs from the dot belongs to no known family. "
        "A dotted line leads to a family that rests on just one slip, which could be chance."
      </p>
      <CopiesInTree/>
    </section>
    <section>
      <h2>"The evidence"</h2>
      <p class="muted">
        "Each row is a group that shares readings which you rejected. It's a family if it has more "
        "slips than any group that cuts across it."
        <LeftOut/>
      </p>
      <div class="leaf tabular">
        <data_table.Table
          table={@table}
          label="Shared rejected readings"
          empty={
            if desk.stemma.apart.is_empty() {
              "No two copies share a rejected reading yet."
            } else {
              "None is shared yet where every copy in the tree survives."
            }
          }
        >
          view cell(row, field) {
            if field == "places" {
              <PlaceLinks places={row.places}/>
            } else {
              {@table.cell_text(row, field)}
            }
          }
        </data_table.Table>
        if @table.page_count > 1 { <data_table.Footer table={@table}/> }
      </div>
      if not desk.stemma.apart.is_empty() { <ListedApart/> }
    </section>
  </div>
}

pub view CopiesInTree() {
  if desk.work.witnesses.is_empty() { return }
  <fieldset class="in-tree">
    <legend>"Copies in the tree"</legend>
    <p class="muted">
      "Families come only from places where all of these survive, so one fragment can set most of the "
      "evidence apart. Leaving a copy out changes no verdict or note."
    </p>
    for witness in desk.work.witnesses key witness.siglum {
      <label>
        <input
          type="checkbox"
          checked={not desk.work.left_out.has(witness.siglum)}
          on.change={desk.set_left_out(witness.siglum, not checked)}
        />
        "{witness.siglum}: {witness.name}"
      </label>
    }
  </fieldset>
}

view LeftOut() {
  if not desk.stemma.left_out.is_empty() { " {who_is_left_out(desk.stemma, desk.work.witnesses)}" }
}

view ListedApart() {
  live found = desk.stemma.apart.map(kin => apart_row(kin, desk.work))
  live table = data_table.table(@found, row => row.copies, apart_columns)

  <section class="apart">
    <h2>"Listed apart"</h2>
    <p class="muted">
      "These are shared where a copy is lost. That copy may have had them too, so they count neither "
      "for nor against any family."
      <LeftOut/>
    </p>
    <div class="leaf tabular">
      <data_table.Table table={@table} label="Rejected readings shared where a copy is lost">
        view cell(row, field) {
          if field == "places" {
            for part in row.places key part.who {
              <div class="where"><PlaceLinks places={part.places}/> "where {part.who} lost "</div>
            }
          } else {
            {@table.cell_text(row, field)}
          }
        }
      </data_table.Table>
      if @table.page_count > 1 { <data_table.Footer table={@table}/> }
    </div>
  </section>
}

view PlaceLinks(places: [Int]) {
  <span class="places">
    for index in places {
      <button
        class="link"
        aria-label="Go to place {index + 1}"
        on.click={screens.show_place(index)}
      >
        "{index + 1}"
      </button>
      " "
    }
  </span>
}

fn rows(stemma: Stemma, witnesses: [Witness]) -> List<Row> {
  var found = List<Row>()
  for family, kin in stemma.families {
    found.push(row(kin, witnesses, "Family {family_name(family)}"))
  }

  for doubt in stemma.doubts {
    rival = stemma.strongest_rival(doubt) else panic("a group is in doubt only if it has a rival")
    verb = if rival.slips == doubt.slips { "Tied with" } else { "Outweighed by" }
    found.push(row(doubt, witnesses, "{verb} {sigla(witnesses, rival.group.members)}"))
  }

  found
}

fn row(kin: Kin, witnesses: [Witness], finding: Str) -> Row {
  Row {
    copies: sigla(witnesses, kin.group.members),
    slips: kin.slips,
    finding,
    places: kin.group.places,
  }
}

fn apart_row(kin: Kin, work: Work) -> ApartRow {
  testimony = Testimony(work)
  var places = Map<Text, List<Int>>()
  for index in kin.group.places {
    lost = testimony.lost_at(work.places[index])
    places.get_or_insert(sigla_are(work.witnesses, lost), []).push(index)
  }

  ApartRow {
    copies: sigla(work.witnesses, kin.group.members),
    slips: kin.slips,
    places: places.map((who, indexes) => WhereLost { who, places: indexes }),
  }
}
