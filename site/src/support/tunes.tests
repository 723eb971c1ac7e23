// Tunes that several files of tests use.
import ../rules/menu { Dish }
import ../rules/score { Tune }

pub const house = Tune { rhythm: Dish.house.rhythm() }

pub const march = "p3--f1--s2--f1--p3--f1--s2--f1--.frantic.4"
pub const march_link = "/?tune={march}"
