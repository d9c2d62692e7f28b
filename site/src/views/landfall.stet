// The end of a voyage: how many of each species the ship carried, and a word about each.
import icons { Icon }
import ../game
import ../rules/table { Group, Species }
import ../rules/tally { subtotal }
import ../rules/voyage { last_voyage }
import ./bird { BirdIcon }

table field_note(species: Species) -> Str {
  :yellow    => "They sing “sweet, sweet, sweet, I'm so sweet.”"
  :redstart  => "They flash their tails to startle insects into the air."
  :cerulean  => "They spend the winter in the forests of the Andes."
  :blackpoll => "They can fly over open ocean for three days straight."
}

pub view Landfall() {
  live route = game.voyage.route

  <section class="panel landfall" aria-labelledby="landfall-title">
    <h2 id="landfall-title">"Land ho! Every tally matches."</h2>
    <p>"You counted {birds_counted(Group {})} warblers over {@route.shape.days} days."</p>
    <ul>
      for species in @route.shape.all_species() {
        <li>
          <BirdIcon species={species}/>
          <b>"{birds_counted(Group { species })}"</b>
          <span><strong>"{species.label}. "</strong>{field_note(species)}</span>
        </li>
      }
    </ul>
    <footer>
      if @route.harder() is some(harder) {
        <button on.click={game.take_route(harder)}>"Try a harder route"</button>
      }
      if game.voyage.number < last_voyage {
        <button class="primary" on.click={game.sail_to(game.voyage.number + 1)}>
          "Sail on" <Icon name={icons.arrow_right}/>
        </button>
      }
    </footer>
  </section>
}

fn birds_counted(group: Group) -> Int { subtotal(group, game.puzzle.cells, game.known).birds }
