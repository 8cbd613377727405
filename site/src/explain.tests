expect listed([:food]) == "Food"
expect listed([:food, :pets], conjunction: "or") == "Food or Pets"
expect listed([:food, :pets, :music]) == "Food, Pets and Music"
