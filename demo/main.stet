// Plans a shift on a paint line. Going to a lighter color needs a longer purge, and one car is a
// rush order.
import changeover { Cost, Item, Places }

table Color | lightness: Int {
  black     | 0
  blue      | 1
  red       | 2
  white     | 3
}

data Car { number: Int, color: Color, is_rush: Bool }

fn purge_seconds(from: Color, to: Color) -> Cost { 30 + 20 * max(to.lightness - from.lightness, 0) }

fn todays_cars() -> List<Car> {
  colors: List<Color> = [
    :white,
    :black,
    :red,
    :white,
    :blue,
    :black,
    :red,
    :white,
    :black,
    :blue,
    :white,
    :red,
  ]
  List.filled_by(colors.size, at => Car { number: at + 1, color: colors[at], is_rush: at == 4 })
}

fn print_plan(cars: [Car], limit: Places) {
  items = cars.map(car => Item {
    kind: car.color,
    earlier: limit,
    later: if car.is_rush { 0 } else { limit },
  })

  plan = changeover.plan(items, purge_seconds)
  verdict = if plan.is_proven_best { "the best possible" } else { "the best found" }
  Console.print(
    "Moving up to {limit} places: {plan.cost} s of purging, {plan.saving} s saved, {verdict}"
  )

  arranged = plan.arrange(cars)
  for run in plan.runs {
    numbers = arranged[run.start..run.end].map(car => "#{car.number}")
    Console.print("  {run.kind.name.pad_end(5)} {numbers.join(" ")}")
  }
}

fn main() {
  for limit in [2, 5] { print_plan(todays_cars(), limit) }
}
