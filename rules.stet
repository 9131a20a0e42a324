// The terms that the package's claims are written in. They call none of the code that they judge.

import ./justified { Options, Picture }

// Whether moving one side by at most a pixel would make the proportions exact.
pub spec fn keeps_proportions(picture: Picture, width: Int, height: Int) -> Bool {
  error = width * picture.height - height * picture.width
  -picture.height <= error <= picture.height or -picture.width <= error <= picture.width
}

// Whether a row may begin or end at this position, without parting pictures that belong together.
pub spec fn can_break(pictures: [Picture], at: Int) -> Bool {
  at <= 0 or at >= pictures.size or not pictures[at - 1].keep_with_next
}

// Whether a row has space for this many pictures, at a pixel each.
pub spec fn fits(count: Int, options: Options) -> Bool {
  count + (count - 1) * options.gap <= options.width
}
