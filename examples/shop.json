{"ending":"finished","samples":[
{"at_ms":0,"resident_kib":2232320,
 "shared":{"inherited_kib":614400,"files_kib":51200},
 "parent":{"pid":700,"started":1000,"name":"shop","age_ms":3600000,"private_kib":40960},
 "parent_inherited_kib":614400,
 "workers":[
  {"pid":701,"started":1000,"name":"shop","age_ms":3600000,"private_kib":92160},
  {"pid":702,"started":1000,"name":"shop","age_ms":3600000,"private_kib":102400},
  {"pid":703,"started":1000,"name":"shop","age_ms":3600000,"private_kib":0,"gaps":[{"pid":703,"reason":"denied"}]}]},
{"at_ms":15000,"resident_kib":2217472,
 "shared":{"inherited_kib":614400,"files_kib":51200},
 "parent":{"pid":700,"started":1000,"name":"shop","age_ms":3615000,"private_kib":40960},
 "parent_inherited_kib":614400,
 "workers":[
  {"pid":701,"started":1000,"name":"shop","age_ms":3615000,"private_kib":92672},
  {"pid":702,"started":1000,"name":"shop","age_ms":3615000,"private_kib":102400,"swapped_kib":15360},
  {"pid":703,"started":1000,"name":"shop","age_ms":3615000,"private_kib":0,"gaps":[{"pid":703,"reason":"denied"}]}]},
{"at_ms":30000,"resident_kib":2201600,
 "shared":{"inherited_kib":614400,"files_kib":51200},
 "parent":{"pid":700,"started":1000,"name":"shop","age_ms":3630000,"private_kib":40960},
 "parent_inherited_kib":614400,
 "workers":[
  {"pid":701,"started":1000,"name":"shop","age_ms":3630000,"private_kib":92160},
  {"pid":702,"started":1000,"name":"shop","age_ms":3630000,"private_kib":102400,"swapped_kib":30720},
  {"pid":703,"started":1000,"name":"shop","age_ms":3630000,"private_kib":0,"gaps":[{"pid":703,"reason":"denied"}]}]},
{"at_ms":45000,"resident_kib":2860288,
 "shared":{"inherited_kib":614400,"files_kib":51200},
 "parent":{"pid":700,"started":1000,"name":"shop","age_ms":3645000,"private_kib":40960},
 "parent_inherited_kib":614400,
 "workers":[
  {"pid":701,"started":1000,"name":"shop","age_ms":3645000,"private_kib":92416},
  {"pid":702,"started":1000,"name":"shop","age_ms":3645000,"private_kib":102400,"swapped_kib":46080},
  {"pid":703,"started":1000,"name":"shop","age_ms":3645000,"private_kib":0,"gaps":[{"pid":703,"reason":"denied"}]},
  {"pid":750,"started":365000,"name":"shop","age_ms":5000,"private_kib":8192}]},
{"at_ms":60000,"resident_kib":2856960,
 "shared":{"inherited_kib":614400,"files_kib":51200},
 "parent":{"pid":700,"started":1000,"name":"shop","age_ms":3660000,"private_kib":40960},
 "parent_inherited_kib":614400,
 "workers":[
  {"pid":701,"started":1000,"name":"shop","age_ms":3660000,"private_kib":92160},
  {"pid":702,"started":1000,"name":"shop","age_ms":3660000,"private_kib":102400,"swapped_kib":61440},
  {"pid":703,"started":1000,"name":"shop","age_ms":3660000,"private_kib":0,"gaps":[{"pid":703,"reason":"denied"}]},
  {"pid":750,"started":365000,"name":"shop","age_ms":20000,"private_kib":20480}]}
]}
