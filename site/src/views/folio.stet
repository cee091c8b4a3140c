// The copies around one place, a row each, on a long leaf like a page of a Tibetan book.
import ../rules/excerpt { Column, excerpt }
import ../rules/work { Work }
import ../state/script
import ./parts { Words, hues_at }

const reach = 28

pub view Folio(work: Work, index: Int) {
  live found = excerpt(work, index, reach)

  place = work.places[index]
  hues = hues_at(place)

  <div class="folio leaf" role="img" aria-label={description(@found.before, @found.after)}>
    <div class="margin">
      for i, witness in work.witnesses key i {
        <span class="cell" title={witness.name}>{witness.siglum}</span>
      }
    </div>
    <div class="side before">
      for i, column in @found.before key i { <Context column={column}/> }
    </div>
    <div class="here">
      for i, column in @found.at key i {
        if i == reach and @found.hidden_count > 0 {
          <div class="column">
            <span class="cell">"… {@found.hidden_count.with_commas()} more …"</span>
          </div>
        }
        <Differing hues={hues} column={column} is_first={i == 0}/>
      }
    </div>
    <div class="side after">
      for i, column in @found.after key i { <Context column={column}/> }
    </div>
  </div>
}

view Context(column: Column) {
  <div class="column" class.differs={column.place is not none}>
    for i, cell in column.cells key i {
      <span class="cell" class.torn={cell is none}>
        if cell is some(text) { <Syllable text={text}/> }
      </span>
    }
  </div>
}

view Differing(hues: [Int?], column: Column, is_first: Bool) {
  <div class="column">
    for i, cell in column.cells key i {
      <span class="cell" class.torn={cell is none} data-hue={hues[i]}>
        if cell is some(text) {
          <Syllable text={text}/>
        } else if is_first {
          <em class="lost">"lost"</em>
        }
      </span>
    }
  </div>
}

view Syllable(text: Str) {
  if text.is_empty() { "–" } else { <Words text={text.replace("\n", " ↵")}/> }
}

fn description(before: [Column], after: [Column]) -> Text {
  around = [before, after].map(side => script.shown(side.map(it => first_surviving(it)).join("")))
  "The copies differ after “{around[0]}” and before “{around[1]}”"
}

fn first_surviving(column: Column) -> Text {
  column.cells.filter_map(cell => cell).first() else "[...]"
}
