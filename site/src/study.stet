// Everything that a student sets up.
import ./chart { Chart }
import ./known { Known }

pub data Study { chart: Chart = Chart(), known: Known = Known() }
