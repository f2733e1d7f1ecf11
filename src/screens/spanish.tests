import test_tabs { css, open_blank_tab, open_tab }
import server/scenarios { checkpoint }
import /share/gate { Design, hung }
import ../account { mailed_code, signed_in }
import ../main { play }
import ../people { as_of }
import ../shop { Shop, steep_driveway, thin_bars }
import ./page { question_on }

with scenarios

test "a browser that's set to Spanish is welcomed in Spanish" with test_tabs {
  play(() => {
    tab = open_blank_tab()
    tab.set_language(each("es-MX", "es-419", "es"))
    tab.visit("/")
    expect tab.is_visible("Portones que quedan a la primera")
    tab.click("English")
    expect tab.is_visible("Gates that fit the first time")
  })
}

test "a customer switches to Spanish, reads the same numbers and signs" with test_tabs {
  play(() => {
    Shop { customer, id, .. } = shop.with_plain_bars()
    tab = customer.open_tab("/orders/{id}")
    tab.click("Español")
    expect tab.is_visible("Libra el piso por 25 mm.")
    tab.click("Firmar este portón")
    expect tab.has_text(css("dialog"), "de 1,800 mm de alto, para un claro de 3,000 mm de ancho")
    tab.click("Firmar")
    expect tab.is_visible("Falta el herrero")
  })
}

test "a pair is checked, signed and listed in Spanish" with test_tabs {
  play(() => {
    pair = Design { ..hung(thin_bars, :pair_outward), clearance: 101 }
    Shop { customer, smith, id, .. } = shop.with_gate(steep_driveway, pair)
    shop.sign(smith, id, :smith)
    tab = customer.open_tab("/orders/{id}")
    tab.click("Español")
    expect tab.texts(css(".verdict")) == [
      "Libra el piso por 101 mm.",
      "Este portón abre sobre la banqueta.",
      "Esta altura libre deja más espacio bajo el portón que entre sus barrotes.",
    ]

    tab.click("Firmar este portón")
    expect tab.has_text(css("dialog"), "Dos hojas, una en cada poste, que abren hacia afuera.")
    tab.click("Firmar")
    tab.click("Lista de corte")
    expect tab.screen().contains("Estas marcas son para las dos hojas")
  })
}

test "a missing rise is named in Spanish" with test_tabs {
  play(() => {
    Shop { customer, id, .. } = shop.with_gate(steep_driveway, hung(thin_bars, :right_inward))
    tab = customer.open_tab("/orders/{id}")
    tab.click("Español")
    expect tab.screen().contains("Falta la subida del piso para hoja derecha hacia adentro.")
  })
}

test "an invitation still works after switching its page's language" with test_tabs {
  play(() => {
    since = checkpoint()
    owner = signed_in("admin")
    _ = owner.send(Server.people.invite(as_of(owner), "carla", "carla@example.com", :customer))
    tab = open_tab("/reset#{mailed_code("carla", since)}")
    tab.click("Español")
    tab.type("Contraseña", "a-password")
    tab.click("Guardar contraseña")
    expect tab.is_visible("Su contraseña quedó guardada.")
  })
}

test "a gate that's reopened after installation warns in Spanish" with test_tabs {
  play(() => {
    Shop { owner, id, .. } = shop.with_plain_bars_signed()
    tab = owner.open_tab("/orders/{id}")
    tab.click("Español")
    tab.click("Marcar como instalado")
    tab.click("Reabrir")
    expect tab.screen().contains("Este portón ya se instaló, y su pedido se reabrió.")
    tab.click("Lista de corte")
    expect tab.is_visible("Reabierto tras la instalación")
    expect tab.texts(css(".alert"))
      == ["Este portón se marcó como instalado. Verifique antes de volver a cortarlo."]
  })
}

test "a customer is told in Spanish that only the shop can move a measured gate" with test_tabs {
  play(() => {
    Shop { customer, id, .. } = shop.with_thin_bars_signed()
    tab = customer.open_tab("/orders/{id}/details")
    tab.click("Español")
    expect tab.screen().contains("Como el claro ya está medido, solo el taller puede cambiar")
    tab.type("Dirección", "Juárez 80")
    tab.type("Teléfono (opcional)", "555 0100")
    tab.click("Guardar")
    expect tab.screen().contains("No se guardó nada.")

    tab.type("Dirección", "Hidalgo 12")
    tab.click("Guardar")
    expect tab.texts(css("li:first-child .change")) == ["Teléfono: (en blanco) → 555 0100"]
  })
}

test "an owner is told in Spanish that someone is already invited" with test_tabs {
  play(() => {
    owner = signed_in("admin")
    _ = owner.send(Server.people.invite(as_of(owner), "Beto", "beto@example.com", :smith))
    tab = owner.open_tab("/people")
    tab.click("Español")
    tab.click("Invitar a alguien")
    tab.type("Su nombre", "Alberto")
    tab.type("Su correo", "beto@example.com")
    tab.click("Invitar")
    expect tab.screen().contains("Los roles se cambian en la lista de Personas.")
  })
}

test "a smith goes back in Spanish, and is told what takes an installer" with test_tabs {
  play(() => {
    Shop { installer, smith, id, .. } = shop.with_thin_bars_and_two_rises()
    shop.design(smith, id, hung(thin_bars, :pair_inward))
    tab = smith.open_tab("/orders/{id}")
    tab.click("Español")
    tab.click("Volver a esta versión")
    expect tab.texts(css("dialog thead th")) == ["Qué cambia", "Ahora", "Al volver"]
    expect question_on(tab) == [
      "Forma de abrir | dos hojas hacia adentro | hoja izquierda hacia adentro",
      "Holgura central | 10 mm | ninguna",
    ]
    tab.click("Sí, volver")
    expect tab.is_visible("Volvió a una versión anterior.")

    shop.measure(installer, id, steep_driveway)
    tab.reload()
    expect tab.screen()
      .contains("cambia las medidas, así que debe hacerlo un instalador o un dueño.")
  })
}
