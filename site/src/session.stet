// The study that's open. Other files can change it only by the functions here.
import ./chart { Chart, Paint }
import ./combos { Combo }
import ./holdings { find_holdings }
import ./known { Known }

var open = Chart()

pub live chart = @open
pub live known = Known()
pub live holdings = find_holdings(@known)

pub fn paint(combos: [Combo], color: Paint) { @open.paint(combos, color) }
