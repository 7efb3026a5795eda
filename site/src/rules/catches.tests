import ./direction { Direction }
import ./entry { Entry }

fn saved_key(typed: Str, asked: Asked, direction: Direction) -> Text {
  entry = Entry { problem: typed, sigma: "(312)", tau: "(5,4)(9)", rho: "id", asked }
  :posed(own) = entry.read(direction) else panic("the problem was refused")
  catch_on(own, :backward).problem
}

// Tabs have saved keys like these, so they mustn't change. Nor must the two spaces in the first.
test saved_key {
  "(21)(1 3)", :cycles, :right_to_left    => "product (2 1)(1 3)  right_to_left"
  "s^-12", :order, :left_to_right         => "order σ⁻¹² where σ = (3 1 2) left_to_right"
  "[r(t s)^0]^34", :swaps, :right_to_left => "into_swaps [ρ(τσ)⁰]³⁴ where σ = (3 1 2), τ = (5 4)(9), ρ = e right_to_left"
}
