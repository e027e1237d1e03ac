import ./converter { Converter }
import ./stock { stock_converters }

pub fn stock_chain(names: [Str]) -> List<Converter> {
  names.map(name => stock_converters.first_where(it => it.name == name) else panic("not in stock"))
}
