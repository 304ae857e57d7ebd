/* Before the teams are made, this has every player in the league. */
.teamless > ul { max-height: 20rem; overflow-y: auto }
