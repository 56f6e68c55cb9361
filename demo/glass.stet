import spectra { Bins, Curve, Filter }

fn show(filter: Filter) {
  Console.print(filter.transmittance.values.map(share => share.to_fixed(3)).join(" "))
}

fn main() {
  pane = Filter(Curve(Bins.even(400, 700, 3), [0.92, 0.69, 0.46]))
  show(pane.at_thickness(5))
  show(pane.at_thickness(5, reflection_factor: 0.92))
  show(pane.at_thickness(0, reflection_factor: 0.92))
}
