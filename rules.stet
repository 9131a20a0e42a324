// The terms that the package's claims are written in. They call none of the code that they judge.

import ./justified { Picture }

// Whether moving one side by at most a pixel would make the proportions exact.
pub spec fn keeps_proportions(picture: Picture, width: Int, height: Int) -> Bool {
  error = width * picture.height - height * picture.width
  -picture.height <= error <= picture.height or -picture.width <= error <= picture.width
}
