.households { display: grid; grid-template-columns: repeat(auto-fill, minmax(min(20rem, 100%), 1fr)); gap: 1rem }
.household { display: flex; flex-direction: column; gap: .5rem }
.household > header { display: flex; align-items: center; justify-content: space-between; gap: .5rem }
.household > footer { margin-top: auto }
.household li a { color: inherit; text-decoration: none }
.household li a:hover { text-decoration: underline }
input[type=search] { max-width: 20rem }
