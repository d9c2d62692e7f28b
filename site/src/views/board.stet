// The linked grids: one for each day, species or perch, and a last one that adds them up.
import ../cursor
import ../game
import ../rules/layout { Grouping, Position }
import ./bird { BirdIcon }
import ./labels { AxisLabel }
import ./spot { Spot }

table sum_title(grouping: Grouping) -> Str {
  :day     => "All days"
  :species => "All species"
  :perch   => "All perches"
}

pub view Board() {
  live last = cursor.grouping.last(game.puzzle.shape)

  <ul class="species-key" aria-label="Species">
    for species in game.puzzle.shape.all_species() {
      <li><BirdIcon species={species}/>{species.label}</li>
    }
  </ul>
  <div
    class="board"
    class.square={@last.grid == 3}
    style.--grids={@last.grid + 1}
    style.--columns={@last.column + 1}
  >
    for grid in 0..=@last.grid {
      <Grid key={cursor.grouping} grid={grid} last={@last} grouping={cursor.grouping}/>
    }
  </div>
}

view Grid(grid: Size, last: Position, grouping: Grouping) {
  live shape = game.puzzle.shape

  <table class="grid" class.sums={grid == last.grid} role="grid">
    <caption>
      <div>
        <AxisLabel
          group={grouping.group_at(@shape, Position { ..last, grid })}
          whole={sum_title(grouping)}
          is_short={false}
        />
      </div>
    </caption>
    <thead>
      <tr>
        <td></td>
        for column in 0..=last.column {
          <th scope="col">
            <div>
              <AxisLabel
                group={grouping.group_at(@shape, Position { ..last, column })}
                whole="All"
              />
            </div>
          </th>
        }
      </tr>
    </thead>
    <tbody>
      for row in 0..=last.row {
        <tr>
          <th scope="row">
            <div>
              <AxisLabel group={grouping.group_at(@shape, Position { ..last, row })} whole="All"/>
            </div>
          </th>
          for column in 0..=last.column {
            at = Position { grid, row, column }
            group = grouping.group_at(@shape, at)
            from = cursor.last_grouping.position_of(@shape, group)
            <td
              style.--grids-away={from.grid - grid}
              style.--rows-away={from.row - row}
              style.--columns-away={from.column - column}
            >
              <Spot group={group}/>
            </td>
          }
        </tr>
      }
    </tbody>
  </table>
}
