# Run this on a new database with a 4-bit counter.
create accounts
put accounts alice 100
put accounts bob 50

# The counter goes round twice. Freezing keeps up, and the rows stay.
burn 40
pages accounts

# A session is left open, and freezing can't pass its snapshot.
audit: begin
put accounts alice 90
burn 6
put accounts bob 60
status
audit: get accounts alice

# Once it ends, writers can go on.
audit: commit
freeze
put accounts bob 60
