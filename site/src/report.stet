// What the dockmaster reports once the dock is dry.
import fields
import icons { Icon }
import extra/data_table
import ./game
import ./picture/colors
import ./rules/survey { Survey }
import ./rules/units { Kilograms, Length }
import ./words

pub view Stars(count: Int) {
  <span class="stars" role="img" aria-label="{count} of 3 stars">
    for star in 1..=3 {
      <span class.earned={star <= count}><Icon name={icons.star}/></span>
    }
  </span>
}

pub view Award(stars: Int, is_flooded: Bool) {
  <span class="award">
    <Stars count={stars}/>
    if is_flooded { <span class="badge flooded">"flooded"</span> }
  </span>
}

pub view Summary(survey: Survey) {
  <div class="verdict" id="verdict" tabindex="-1" autofocus>
    <Award stars={survey.verdict.stars} is_flooded={game.current.is_flooded()}/>
    <h2 style.color={colors.of_verdict(survey.verdict)}>{words.headline(survey)}</h2>
    <p>{words.account(game.current, survey)}</p>
  </div>
}

pub view Totals(survey: Survey) {
  <dl class="gauges">
    <div><dt>"Landed"</dt><dd>{words.position(game.current.offset())}</dd></div>
    <div>
      <dt>"Heaviest load"</dt>
      <dd>{words.load(survey.peak_load(), game.current.ship.berth.rating)}</dd>
    </div>
    <div class="whole-row">
      <dt>"Blocks · " <a href="#blocks">"see each one"</a></dt>
      <dd>
        "{survey.count(:loaded)} loaded, {survey.count(:clear)} clear, {survey.count(:crushed)} crushed"
      </dd>
    </div>
  </dl>
}

data Row { number: Int, place: Length, state: Text, load: Kilograms, percent: Int }
Row is fields.Fields

// A block that was crushed at an earlier touch isn't clear, so it has a row even with no load.
fn rows_of(survey: Survey, rating: Kilograms) -> List<Row> {
  // Each block that isn't clear has one row, in order, with its own place, state and load.
  claim every i, it in survey.readings {
    result.any(row => row.number == i + 1) == (it.state != :clear)
  }

  claim every i in 1..result.size { result[i - 1].number < result[i].number }
  claim every row in result {
    survey.readings.get(row.number - 1) is some(it)
      and row.place == it.block.at
      and row.state == it.state.name
      and row.load == it.load
      and row.percent == words.percent(it.load, rating)
  }

  // No load goes without a row, and each block is in the table or on the line, but never in both.
  claim every i, it in survey.readings {
    if it.load > 0 { result.any(row => row.number == i + 1) }
  }

  claim every number in 1..=survey.readings.size {
    result.any(row => row.number == number) != clear_numbers(survey).has(number)
  }

  var rows = List<Row>()
  for i, reading in survey.readings {
    if reading.state == :clear { continue }
    rows.push(Row {
      number: i + 1,
      place: reading.block.at,
      state: reading.state.name,
      load: reading.load,
      percent: words.percent(reading.load, rating),
    })
  }

  rows
}

fn clear_numbers(survey: Survey) -> List<Int> {
  // These are the numbers of just the clear blocks, in rising order.
  claim every i, it in survey.readings { result.has(i + 1) == (it.state == :clear) }
  claim every number in result { 1 <= number <= survey.readings.size }
  claim every i in 1..result.size { result[i - 1] < result[i] }

  var numbers = List<Int>()
  for i, reading in survey.readings {
    if reading.state == :clear { numbers.push(i + 1) }
  }

  numbers
}

view ClearBlocks(numbers: [Int]) {
  if numbers.is_empty() { return }

  // A browser would break a line after a range's dash, so each word is held together.
  <p class="clear-blocks">
    for i, word in words.clear_blocks(numbers).split(' ').list() key i {
      if i > 0 { " " }
      <span>{word}</span>
    }
  </p>
}

pub view BlockTable(survey: Survey) {
  live rating = game.current.ship.berth.rating
  live columns = [
    data_table.column("number", "Block"),
    data_table.column("place", "Place"),
    data_table.column("state", "State"),
    data_table.column("load", "Load", numeric: true),
    data_table.column("percent", "Strain", numeric: true),
  ]
  live table =
    data_table.table(rows_of(survey, @rating), row => "{row.number}", @columns, is_paged: false)

  <section id="blocks" class="report">
    <h2>"Block by block"</h2>
    <p>
      "Together they carry {words.tonnes(survey.total_load())}. Each is rated for {words.tonnes(@rating)}, which is a strain of 100%."
    </p>
    <ClearBlocks numbers={clear_numbers(survey)}/>
    <data_table.Table table={@table} label="Blocks" cards={false}>
      view cell(row, field) {
        match field {
          "place" => "{words.position(row.place)}"
          "state" => <span
            class="state"
            style.color={colors.of_reading(survey.readings[row.number - 1], @rating)}
          >
            {row.state}
          </span>
          "load" => "{words.load(row.load, @rating)}"
          "percent" => "{row.percent}%"
          else => "{row.number}"
        }
      }
    </data_table.Table>
  </section>
}
