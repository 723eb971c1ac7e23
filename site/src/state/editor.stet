// The tune that's on the tables.
import ../rules/menu { Dish }
import ../rules/score { Tune }

pub var tune = Tune { rhythm: Dish.house.rhythm() }
