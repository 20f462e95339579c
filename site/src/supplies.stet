// The four supplies, and the quantities in which they're counted.
import fields
import json { Json }

pub table Supply | label: Str | pack: Str | packs: Str {
  maize          | "Maize"    | "sack"    | "sacks"
  beans          | "Beans"    | "sack"    | "sacks"
  oil            | "Oil"      | "carton"  | "cartons"
  soap           | "Soap"     | "carton"  | "cartons"
}

// The upper limits are far above any relief by boat. They're here to catch a slip of the finger.
pub type Packs = Int where 0 <= it <= 100_000, "must be a whole number from 0 to 100,000"
pub type People = Int where 0 <= it <= 100_000, "must be a whole number from 0 to 100,000"

pub type Kg = Decimal(2)
pub type Weight = Kg where 0 <= it <= 1_000_000, "must be from 0 to 1,000,000 kg"
pub type PackWeight = Kg where 0.1 <= it <= 1000, "must be from 0.1 to 1,000 kg"

// What one person uses in a day.
pub type Grams = Decimal(1)
pub type Ration = Grams where 0 <= it <= 5000, "must be from 0 to 5,000 g"

pub data BySupply<T> { maize: T, beans: T, oil: T, soap: T }
pub BySupply<T: Json> is Json
pub BySupply<T: fields.Fields> is fields.Fields

pub fn by_supply<T>(value_of: fn(Supply) -> T) -> BySupply<T> {
  BySupply {
    maize: value_of(:maize),
    beans: value_of(:beans),
    oil: value_of(:oil),
    soap: value_of(:soap),
  }
}

pub fn BySupply.at(self, supply: Supply) -> edit T {
  match supply {
    :maize => @maize
    :beans => @beans
    :oil => @oil
    :soap => @soap
  }
}
