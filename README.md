# panels
A Stet package that deals items into small panels, so that items appear equally often and pairs meet evenly.
