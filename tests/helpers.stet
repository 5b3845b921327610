// What the tests share with the scripts in test/, which can't import a .tests file.

import stretches { Stretch }

pub fn span(start: Size, end: Size) -> Stretch { Stretch { start, end } }
