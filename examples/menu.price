# Pricing rules for an order terminal. Amounts are in cents.

# Members get a tenth off any line over $20.
fn line_total(unit, count, member) {
  let total = unit * count
  if member and total > 2000 {
    total = total - total / 10
  }
  return total
}

# Each guest's share, and the cents that are left over.
fn split(total, guests) {
  return total / guests, total % guests
}

# Each extra topping costs less than the one before, down to a floor.
fn toppings(count, price, step, floor) {
  let sum = 0
  while count > 0 {
    sum = sum + price
    price = price - step
    if price < floor { price = floor }
    count = count - 1
  }
  return sum
}

# What each guest pays for some pizzas, and what the host pays on top of that.
fn bill(pizzas, extras, member, tax_rate, tip_rate, guests) {
  let food = line_total(1200 + toppings(extras, 150, 25, 75), pizzas, member)
  let tax = (food * tax_rate + 50) / 100
  let tip = food * tip_rate / 100
  if guests >= 6 and tip_rate < 18 {
    tip = food * 18 / 100
  }
  let share, rest = split(food + tax + tip, guests)
  return share, rest
}
