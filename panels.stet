// Deals items into small panels, so that items appear equally often and pairs meet evenly.

pub module
