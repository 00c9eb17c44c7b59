# Selling the Whole Carcass

An HTTP service on Postgres that plans how a butcher should divide each carcass.
