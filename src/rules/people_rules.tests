import ../state { Company }
import ./breaking { is_allowed }

test "only a manager can set someone else's name" {
  expect is_allowed("ann", :customer, db => db.names.put("ann", "Ann"))
  expect not is_allowed("tom", each(:customer, :technician), db => db.names.put("ann", "Ann"))
  expect is_allowed("mia", :manager, db => db.names.put("ann", "Ann"))
}

test "only a manager can add or rename a customer" {
  company = Company { name: "Birch" }
  expect is_allowed("mia", :manager, db => db.companies.put("birch", company))
  expect not is_allowed("tom", :technician, db => db.companies.put("birch", company))
}

test "only a manager says who works for a customer" {
  expect is_allowed("mia", :manager, db => db.employers.put("ann", "birch"))
  expect not is_allowed("ann", each(:customer, :technician), db => db.employers.put("ann", "birch"))
}
