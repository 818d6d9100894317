# Old Pumps Coming Back

An HTTP service on Postgres that matches the worn parts ("cores") that dealers return to their deposits, and forecasts how many rebuilt parts those returns can support.
