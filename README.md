# Minutes Out of the Cold

An HTTP service on Postgres that adds up the time chilled goods spend warm across couriers' handoffs, and refuses trips they can no longer tolerate.
