import spectra { Bins, Fraction, Light }

fn main() {
  lamp = Light.from_energies(Bins([400, 500.1, 700]), [Fraction(1, 3), Fraction(1, 7)])
  Console.print("{lamp.rebinned(Bins.even(400, 700, 11)).energy()}")
}
