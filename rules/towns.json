[
  ["Lviv", "Lwów", "Lemberg", "Lvov", "Lemberik", "Львів", "Львов"],
  ["Vilnius", "Wilno", "Vilna", "Vilne", "Wilna", "Вильна"],
  ["Kaunas", "Kowno", "Kovno", "Kovne", "Kauen"],
  ["Warsaw", "Warszawa", "Warschau", "Varshe", "Варшава"],
  ["Łódź", "Lodzh", "Lodsch", "Litzmannstadt"],
  ["Kraków", "Krakau", "Cracow", "Kroke"],
  ["Wrocław", "Breslau"],
  ["Gdańsk", "Danzig"],
  ["Białystok", "Byalistok", "Белосток"],
  ["Chernivtsi", "Czernowitz", "Cernăuți", "Czerniowce", "Chernovtsy", "Tshernovits"],
  ["Ivano-Frankivsk", "Stanisławów", "Stanislau", "Stanislav"],
  ["Mukachevo", "Munkács", "Mukačevo", "Munkatsh"],
  ["Bratislava", "Pressburg", "Pozsony", "Prešporok"],
  ["Prague", "Praha", "Prag"],
  ["Vienna", "Wien", "Bécs", "Vin"],
  ["Cluj-Napoca", "Cluj", "Kolozsvár", "Klausenburg"],
  ["Oradea", "Nagyvárad", "Grosswardein"],
  ["Chișinău", "Kishinev", "Keshenev", "Кишинёв"],
  ["Thessaloniki", "Salonika", "Salonica", "Selanik"],
  ["Brest", "Brest-Litovsk", "Brześć", "Brześć nad Bugiem", "Brisk"],
  ["Brześć Kujawski", "Brześć", "Brisk Kuyavsk"],
  ["Frankfurt am Main", "Frankfurt (Main)", "Frankfurt"],
  ["Frankfurt an der Oder", "Frankfurt (Oder)", "Frankfurt"],
  ["Pinsk", "Пинск"],
  ["Lublin", "Люблин"],
  ["Lubliniec", "Lublinitz", "Loben"],
  ["Tarnów", "Tarnau", "Torne"],
  ["Turnov", "Turnau"]
]
