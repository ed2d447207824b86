// What a yarn adds to the grounds, and to the bowl. Only the obstacle is there whatever the facts.
import ../facts { Fact }
import ../yarns/yarn { Beast, Dish, Yarn }
import ./animals { Ferret, Goat, Goose, Mole, Spaniel, Tortoise }
import ./obstacles { Obstruction }
import ./outfits { Garment }
import ./people { Helper }
import ./props { At }
import ./refreshments { FallenUrn, Sandwich, Scone, Teacup, ToppledCake, Trestle, Trifle }

pub view Staging(yarn: Yarn, facts: List<Fact>) {
  if facts.has(:tea) {
    <g class="tea" transform="translate(420 208) scale(.85)"><RuinedTea dish={yarn.dish}/></g>
  }
  <g transform="translate(296 306)"><Obstruction obstacle={yarn.obstacle}/></g>
  if facts.has(:animal) {
    <g class="animal" transform="translate(170 328) scale(.72)"><Animal beast={yarn.beast}/></g>
  }
  if not facts.has(:own_steam) {
    <g class="helper" transform="translate(426 326)"><Helper/></g>
  }
}

// Drawn around the middle of the bowl.
pub view Trimmings(yarn: Yarn, facts: List<Fact>) {
  if facts.has(:own_steam) {
    <g class="steam" stroke-width="1">
      <path
        d="M-17 3q-5 7-12 3q-8 6-15-1q-14 1-12-10q-4-13 10-13q9-8 15 3q10 0 9 9q6 2 5 9"
        fill="#eef3f6"
      />
      <path d="M-47-7q4-6 9-1M-34-1q3-4 7 0"/>
    </g>
  }
  if facts.has(:dressed) { <g class="outfit"><Garment outfit={yarn.outfit}/></g> }
}

view Animal(beast: Beast) {
  match beast {
    :spaniel => <Spaniel/>
    :goose => <Goose/>
    :mole => <At x={0} y={0} scale={1.3}><Mole/></At>
    :tortoise => <Tortoise/>
    :goat => <Goat/>
    :ferret => <Ferret/>
  }
}

view RuinedTea(dish: Dish) {
  <At x={0} y={0} turn={4}><Trestle/></At>
  <At x={-58} y={-66} turn={-50}><Teacup/></At>
  match dish {
    :urn => <At x={-6} y={-50} scale={1.3}><FallenUrn/></At>
    :sandwiches => for (x, y, turn) in [(-24, -50, 0), (8, -76, -30), (44, -62, 140)] key x {
      <At x={x} y={y} turn={turn}><Sandwich/></At>
    }
    :scones => for (x, y, turn) in [(-24, -44, 0), (4, -72, -40), (30, -56, 160), (56, -80, 50)]
        key x {
      <At x={x} y={y} turn={turn} scale={1.2}><Scone/></At>
    }
    :cake => <At x={0} y={-42}><ToppledCake/></At>
    :trifle => <At x={0} y={-42} turn={14} scale={0.6}><Trifle/></At>
  }
}
