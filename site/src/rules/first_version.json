{
  "stages": [
    [1,{"name":"Weather icon","kind":{"buffer":"icon"},"format":{"curve":"srgb","depth":"eight","alpha":"straight"},"reads_any_depth":false,"place":{"x":0,"y":0}}],
    [2,{"name":"Wallpaper","kind":{"buffer":"wallpaper"},"format":{"curve":"srgb","depth":"eight","alpha":"opaque"},"reads_any_depth":false,"place":{"x":304,"y":228}}],
    [3,{"name":"Icon zoom","kind":{"scale":200},"format":{"curve":"srgb","depth":"eight","alpha":"straight"},"reads_any_depth":false,"place":{"x":304,"y":0}}],
    [4,{"name":"Desktop","kind":{"blend":100},"format":{"curve":"srgb","depth":"eight","alpha":"straight"},"reads_any_depth":false,"place":{"x":608,"y":76}}],
    [5,{"name":"Monitor","kind":"output","format":{"curve":"srgb","depth":"eight","alpha":"opaque"},"reads_any_depth":false,"place":{"x":912,"y":76}}]
  ],
  "wires": [
    [{"stage":3,"inlet":"main"},{"from":1,"chain":[]}],
    [{"stage":4,"inlet":"top"},{"from":3,"chain":[]}],
    [{"stage":4,"inlet":"bottom"},{"from":2,"chain":[]}],
    [{"stage":5,"inlet":"main"},{"from":4,"chain":[
      {"name":"Premultiply","cost":2,"takes":{"alpha":"straight"},"gives":{"alpha":"premultiplied"}},
      {"name":"Unpremultiply","cost":3,"takes":{"alpha":"premultiplied"},"gives":{"alpha":"straight"}},
      {"name":"Drop alpha","cost":1,"takes":{},"gives":{"alpha":"opaque"}},
      {"name":"Widen to 16F","cost":1,"takes":{},"gives":{"depth":"half"}},
      {"name":"Pack to 10-bit","cost":1,"takes":{},"gives":{"depth":"ten"}},
      {"name":"Pack to 8-bit","cost":1,"takes":{},"gives":{"depth":"eight"}},
      {"name":"Pack to 6-bit","cost":1,"takes":{"depth":"eight"},"gives":{"depth":"six"}},
      {"name":"sRGB sampler","cost":1,"takes":{"curve":"srgb","depth":"eight","alpha":"straight"},"gives":{"curve":"linear","depth":"half"}},
      {"name":"Decode sRGB","cost":4,"takes":{"curve":"srgb","alpha":"straight"},"gives":{"curve":"linear"}},
      {"name":"Encode sRGB","cost":4,"takes":{"curve":"linear","alpha":"straight"},"gives":{"curve":"srgb"}},
      {"name":"Decode 2.2","cost":3,"takes":{"curve":"gamma22","alpha":"straight"},"gives":{"curve":"linear"}},
      {"name":"Encode 2.2","cost":3,"takes":{"curve":"linear","alpha":"straight"},"gives":{"curve":"gamma22"}},
      {"name":"Decode PQ","cost":7,"takes":{"curve":"pq","alpha":"straight"},"gives":{"curve":"linear"}},
      {"name":"Encode PQ","cost":7,"takes":{"curve":"linear","alpha":"straight"},"gives":{"curve":"pq"}}]}]
  ],
  "converters": [
    {"name":"Premultiply","cost":2,"takes":{"alpha":"straight"},"gives":{"alpha":"premultiplied"}},
    {"name":"Unpremultiply","cost":3,"takes":{"alpha":"premultiplied"},"gives":{"alpha":"straight"}}
  ]
}
