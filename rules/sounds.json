{
  "code_length": 6,
  "vowels": "aąeęiouаеёєиіїоуыэюя",
  "particles": ["bar", "bas", "bat", "ben", "da", "de", "den", "der", "di", "geb", "la", "le", "nee", "van", "vel", "von"],
  "rules": [
    {"letters": ["ai", "aj", "ay", "ei", "ej", "ey", "oi", "oj", "oy", "ui", "uj", "uy"], "at_start": ["0"], "before_vowel": ["1"], "elsewhere": [""]},
    {"letters": ["au"], "at_start": ["0"], "before_vowel": ["7"], "elsewhere": [""]},
    {"letters": ["eu"], "at_start": ["1"], "before_vowel": ["1"], "elsewhere": [""]},
    {"letters": ["a", "e", "i", "o", "u", "ue"], "at_start": ["0"], "before_vowel": [""], "elsewhere": [""]},
    {"letters": ["ą", "ę"], "at_start": ["0"], "before_vowel": [""], "elsewhere": ["", "6"]},
    {"letters": ["ia", "ie", "io", "iu", "y"], "at_start": ["1"], "before_vowel": [""], "elsewhere": [""]},
    {"letters": ["yi"], "at_start": ["1", "0"], "before_vowel": [""], "elsewhere": [""]},
    {"letters": ["yia", "yie", "yio", "yiu"], "at_start": ["1", "11"], "before_vowel": [""], "elsewhere": [""]},
    {"letters": ["j"], "at_start": ["1", "4"], "before_vowel": ["", "4"], "elsewhere": ["", "4"]},
    {"letters": ["b", "f", "fb", "p", "pf", "ph", "v", "w"], "at_start": ["7"], "before_vowel": ["7"], "elsewhere": ["7"]},
    {"letters": ["c", "ch"], "at_start": ["5", "4"], "before_vowel": ["5", "4"], "elsewhere": ["5", "4"]},
    {"letters": ["ck"], "at_start": ["5", "45"], "before_vowel": ["5", "45"], "elsewhere": ["5", "45"]},
    {"letters": ["chs", "ks", "x"], "at_start": ["5"], "before_vowel": ["54"], "elsewhere": ["54"]},
    {"letters": ["g", "k", "kh", "q"], "at_start": ["5"], "before_vowel": ["5"], "elsewhere": ["5"]},
    {"letters": ["h"], "at_start": ["5"], "before_vowel": ["5", ""], "elsewhere": [""]},
    {"letters": ["d", "dt", "t", "th"], "at_start": ["3"], "before_vowel": ["3"], "elsewhere": ["3"]},
    {"letters": ["ţ", "ț"], "at_start": ["3", "4"], "before_vowel": ["3", "4"], "elsewhere": ["3", "4"]},
    {"letters": ["ć", "č", "cs", "csz", "cz", "czs"], "at_start": ["4"], "before_vowel": ["4"], "elsewhere": ["4"]},
    {"letters": ["drs", "drz", "dz", "dzh", "dzs"], "at_start": ["4"], "before_vowel": ["4"], "elsewhere": ["4"]},
    {"letters": ["tc", "tch", "trs", "trz", "ttch", "ttz", "tz", "tzs"], "at_start": ["4"], "before_vowel": ["4"], "elsewhere": ["4"]},
    {"letters": ["ds", "dsh", "dsz", "ts", "tsch", "tsh", "tsz", "tts", "ttsch", "ttsz"], "at_start": ["4"], "before_vowel": ["4", "34"], "elsewhere": ["4", "34"]},
    {"letters": ["s", "sch", "sh", "sz", "z", "zh", "zs", "zsch", "zsh"], "at_start": ["4"], "before_vowel": ["4"], "elsewhere": ["4"]},
    {"letters": ["sc", "schtch", "schtsch", "schtsh", "shch", "shtch", "shtsh", "stch", "strs", "strz", "stsch", "stsh", "szcs", "szcz", "zdz", "zdzh", "zhdzh", "šč", "ść"], "at_start": ["2"], "before_vowel": ["4"], "elsewhere": ["4"]},
    {"letters": ["schd", "scht", "sd", "shd", "sht", "st", "szd", "szt", "zd", "zhd"], "at_start": ["2"], "before_vowel": ["43"], "elsewhere": ["43"]},
    {"letters": ["l"], "at_start": ["8"], "before_vowel": ["8"], "elsewhere": ["8"]},
    {"letters": ["m", "n"], "at_start": ["6"], "before_vowel": ["6"], "elsewhere": ["6"]},
    {"letters": ["mn", "nm"], "at_start": ["66"], "before_vowel": ["66"], "elsewhere": ["66"]},
    {"letters": ["r"], "at_start": ["9"], "before_vowel": ["9"], "elsewhere": ["9"]},
    {"letters": ["rs", "rz", "ř"], "at_start": ["94", "4"], "before_vowel": ["94", "4"], "elsewhere": ["94", "4"]},
    {"letters": ["ай", "ей", "ой", "уй"], "at_start": ["0"], "before_vowel": ["1"], "elsewhere": [""]},
    {"letters": ["ау"], "at_start": ["0"], "before_vowel": ["7"], "elsewhere": [""]},
    {"letters": ["а", "и", "і", "о", "у", "ы", "э"], "at_start": ["0"], "before_vowel": [""], "elsewhere": [""]},
    {"letters": ["е", "ё", "є"], "at_start": ["0", "1"], "before_vowel": [""], "elsewhere": [""]},
    {"letters": ["ї", "ю", "я"], "at_start": ["1"], "before_vowel": [""], "elsewhere": [""]},
    {"letters": ["й"], "at_start": ["1"], "before_vowel": ["", "1"], "elsewhere": [""]},
    {"letters": ["ае", "аё", "ає", "аї", "аю", "ая", "ое", "оё", "оє", "ої", "ою", "оя", "уе", "уё", "ує", "уї", "ую", "уя"], "at_start": ["0"], "before_vowel": ["", "1"], "elsewhere": ["", "1"]},
    {"letters": ["ее", "её", "еє", "еї", "ею", "ея"], "at_start": ["0", "1", "11"], "before_vowel": ["", "1"], "elsewhere": ["", "1"]},
    {"letters": ["ие", "ио", "иу", "іе", "іо", "іу"], "at_start": ["0", "1"], "before_vowel": [""], "elsewhere": [""]},
    {"letters": ["б", "в", "п", "ф"], "at_start": ["7"], "before_vowel": ["7"], "elsewhere": ["7"]},
    {"letters": ["г", "ґ", "к", "х"], "at_start": ["5"], "before_vowel": ["5"], "elsewhere": ["5"]},
    {"letters": ["кс"], "at_start": ["5"], "before_vowel": ["54"], "elsewhere": ["54"]},
    {"letters": ["д", "т"], "at_start": ["3"], "before_vowel": ["3"], "elsewhere": ["3"]},
    {"letters": ["ж", "з", "с", "ц", "ч", "ш", "дж", "дз", "тс", "тц", "тч"], "at_start": ["4"], "before_vowel": ["4"], "elsewhere": ["4"]},
    {"letters": ["щ", "сч", "шч"], "at_start": ["2"], "before_vowel": ["4"], "elsewhere": ["4"]},
    {"letters": ["жд", "зд", "ст", "шт"], "at_start": ["2"], "before_vowel": ["43"], "elsewhere": ["43"]},
    {"letters": ["л"], "at_start": ["8"], "before_vowel": ["8"], "elsewhere": ["8"]},
    {"letters": ["м", "н"], "at_start": ["6"], "before_vowel": ["6"], "elsewhere": ["6"]},
    {"letters": ["мн", "нм"], "at_start": ["66"], "before_vowel": ["66"], "elsewhere": ["66"]},
    {"letters": ["р"], "at_start": ["9"], "before_vowel": ["9"], "elsewhere": ["9"]},
    {"letters": ["ъ", "ь"], "at_start": [""], "before_vowel": [""], "elsewhere": [""]}
  ]
}
