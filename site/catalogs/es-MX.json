{
  "deps/extra/data_table/data_table.Say.table_search: Search": "Buscar",
  "deps/extra/data_table/data_table.Say.table_filter: Filter by {column}": "Filtrar por {column}",
  "deps/extra/data_table/data_table.Say.table_filter_in_use: Filter by {column} ({count, number})": "Filtrar por {column} ({count, number})",
  "deps/extra/data_table/data_table.Say.table_yes: Yes": "Sí",
  "deps/extra/data_table/data_table.Say.table_no: No": "No",
  "deps/extra/data_table/data_table.Say.table_number: {n, number}": "{n, number}",
  "deps/extra/data_table/data_table.Say.table_reset: Reset": "Restablecer",
  "deps/extra/data_table/data_table.Say.table_columns: Columns": "Columnas",
  "deps/extra/data_table/data_table.Say.table_resize: Resize {column}": "Ajustar {column}",
  "deps/extra/data_table/data_table.Say.table_sort: Sort by": "Ordenar por",
  "deps/extra/data_table/data_table.Say.table_unsorted: Default order": "Orden habitual",
  "deps/extra/data_table/data_table.Say.table_ascending: {column}, ascending": "{column}, ascendente",
  "deps/extra/data_table/data_table.Say.table_descending: {column}, descending": "{column}, descendente",
  "deps/extra/data_table/data_table.Say.table_sort_rank: {column}, sort {rank, number}": "{column}, orden {rank, number}",
  "deps/extra/data_table/data_table.Say.table_blank: (blank)": "(en blanco)",
  "deps/extra/data_table/data_table.Say.table_loading: Loading…": "Cargando…",
  "deps/extra/data_table/data_table.Say.table_no_rows: Nothing here yet": "Aún no hay nada",
  "deps/extra/data_table/data_table.Say.table_no_matches: No results": "Sin resultados",
  "deps/extra/data_table/data_table.Say.table_no_matches_hint: Try other words, or fewer filters.": "Pruebe con otras palabras o con menos filtros.",
  "deps/extra/data_table/data_table.Say.table_clear_filters: Clear filters": "Quitar filtros",
  "deps/extra/data_table/data_table.Say.table_select_row: Select {row}": "Seleccionar {row}",
  "deps/extra/data_table/data_table.Say.table_select_page: Select all rows shown": "Seleccionar las filas visibles",
  "deps/extra/data_table/data_table.Say.table_select_all: Select all {total, number}": "Seleccionar las {total, number}",
  "deps/extra/data_table/data_table.Say.table_selected: {count, number} of {total, number} selected": "{count, number} de {total, number} seleccionadas",
  "deps/extra/data_table/data_table.Say.table_clear_selection: Clear selection": "Quitar la selección",
  "deps/extra/data_table/data_table.Say.table_showing: {first, number}–{last, number} of {total, number}": "{first, number}–{last, number} de {total, number}",
  "deps/extra/data_table/data_table.Say.table_page_size: Rows per page": "Filas por página",
  "deps/extra/data_table/pagination.Say.pagination_pages: Pages": "Páginas",
  "deps/extra/data_table/pagination.Say.pagination_page: Page {page, number}": "Página {page, number}",
  "deps/extra/data_table/pagination.Say.pagination_number: {page, number}": "{page, number}",
  "deps/extra/data_table/pagination.Say.pagination_previous: Previous page": "Página anterior",
  "deps/extra/data_table/pagination.Say.pagination_next: Next page": "Página siguiente",
  "deps/extra/zoomable/buttons.Say.zoom_in: Zoom in": "Acercar",
  "deps/extra/zoomable/buttons.Say.zoom_out: Zoom out": "Alejar",
  "deps/extra/zoomable/buttons.Say.zoom_fit: Show all": "Ver todo",
  "site/src/cutting_parts.Say.material: All from {width} square bar, cut square. The rails go between the outer bars, and the inner bars between the rails.": "Todo en cuadrado de {width}, con corte recto. Los travesaños van entre los largueros, y los barrotes entre los travesaños.",
  "site/src/cutting_parts.Say.lengths: Take {count, plural, one {# length} other {# lengths}} of {length}. Each cut allows {kerf} for the blade.": "Use {count, plural, one {# tramo} other {# tramos}} de {length}. En cada corte se cuentan {kerf} del disco.",
  "site/src/cutting_parts.Say.offcut: {length} left": "Sobran {length}",
  "site/src/gate_checks.Say.clears: It clears the ground by {room}.": "Libra el piso por {room}.",
  "site/src/gate_checks.Say.barely_clears: It clears the ground by only {room}. A pebble or a sagging hinge could stop it.": "Libra el piso por solo {room}. Una piedrita o una bisagra vencida podría atorarlo.",
  "site/src/gate_checks.Say.hits: It would hit the ground, which rises {rise} under a gate that hangs at {clearance}.": "Pegaría en el piso, que sube {rise} bajo un portón colgado a {clearance}.",
  "site/src/gate_checks.Say.wide_center: The center gap comes to {gap}, which is wider than the largest gap.": "La holgura central queda de {gap}, y supera la separación máxima.",
  "site/src/gate_checks.Say.rise_missing: The rise for {way} is missing. An installer has to measure it.": "Falta la subida del piso para {way}. Un instalador tiene que medirla.",
  "site/src/people_screen.Say.manage: Manage {email}": "Administrar a {email}",
  "site/src/signatures.Say.revision: Revision {number}": "Revisión {number}",
  "site/src/signatures.Say.question: Sign revision {number}?": "¿Firmar la revisión {number}?",
  "site/src/signatures.Say.terms: You agree to this gate as it's drawn, {height} high, for an opening {width} wide. Once both have signed, the shop can cut the iron.": "Usted acepta este portón tal como está dibujado, de {height} de alto, para un claro de {width} de ancho. Con las dos firmas, el taller puede cortar el fierro.",
  "site/src/timeline.Say.customer_signed: Signed revision {revision} as the customer.": "Firmó la revisión {revision} como cliente.",
  "site/src/timeline.Say.smith_signed: Signed revision {revision} as the smith.": "Firmó la revisión {revision} como herrero.",
  "site/src/words.Say.rise_for: Rise for {way}": "Subida para {way}",
  "document: Portones": "Portones",
  "text: Keep mine": "Conservar lo mío",
  "text: Use theirs": "Usar lo suyo",
  "text: This changed while you were editing.": "Esto cambió mientras usted editaba.",
  "text: This isn't valid.": "Esto no es válido.",
  "text: Enter a whole number.": "Escriba un número entero.",
  "text: Choose one of the options.": "Elija una de las opciones.",
  "text: Part of this form may not have loaded. Continue anyway?": "Puede que parte del formulario no se haya cargado. ¿Continuar de todos modos?",
  "text: This form hasn't finished loading. Please try again.": "El formulario no ha terminado de cargar. Intente de nuevo.",
  "text: This page changed before you could answer “{text}”": "La página cambió antes de que pudiera responder “{text}”",
  "text: Signing out. Please keep this page open while your changes are sent.": "Cerrando la sesión. Deje esta página abierta mientras se envían sus cambios.",
  "text: You're signed out on this device. Waiting for the server.": "Se cerró la sesión en este dispositivo. Esperando al servidor.",
  "text: There's nothing at this address.": "No hay nada en esta dirección.",
  "text: That wasn't saved, because the server can't be reached. Please try again.": "No se guardó, porque no hay conexión con el servidor. Intente de nuevo.",
  "text: Something wasn't saved, because you were being signed in or out. Please try again.": "Algo no se guardó, porque se estaba abriendo o cerrando su sesión. Intente de nuevo.",
  "text: {reason} An earlier try may have been saved, so please check.": "{reason} Puede que un intento anterior se haya guardado. Revíselo.",
  "text: Part of it may have been done, so please check.": "Puede que una parte sí se haya hecho. Revíselo.",
  "text: That wasn't saved, because this has changed since you opened it. Please check it and try again.": "No se guardó, porque esto cambió desde que lo abrió. Revíselo e intente de nuevo.",
  "text: A change wasn't kept, because its item has been closed, replaced or removed.": "Un cambio no se conservó, porque su elemento se cerró, se reemplazó o se eliminó.",
  "text: Waiting for the server. Please keep this page open.": "Esperando al servidor. Deje esta página abierta.",
  "text: This page couldn't be brought up to date. It will keep trying.": "No se pudo actualizar la página. Seguirá intentándolo.",
  "text: It will keep trying.": "Seguirá intentándolo.",
  "text: That was saved, but this page couldn't be brought up to date. {reason}": "Se guardó, pero no se pudo actualizar la página. {reason}",
  "text: A change made by the previous account may or may not have been saved.": "No se sabe si se guardó un cambio de la cuenta anterior.",
  "text: Your last change may not have been saved before you left. Please check.": "Puede que su último cambio no se haya guardado antes de salir. Revíselo.",
  "text: Your last change wasn't saved before you left.": "Su último cambio no se guardó antes de salir.",
  "text: There have been too many tries. Please wait a while, and try again.": "Ha habido demasiados intentos. Espere un poco e intente de nuevo.",
  "text: Your earlier try was saved, so this one wasn't sent. Please check.": "Su intento anterior se guardó, así que este no se envió. Revíselo.",
  "text: Your earlier try may have been saved, so this one wasn't sent. Please check, and try again if you still need to.": "Puede que su intento anterior se haya guardado, así que este no se envió. Revíselo e intente de nuevo si hace falta.",
  "text: That didn't get through, and wasn't saved. Please try again.": "No llegó y no se guardó. Intente de nuevo.",
  "text: This page is out of date. Please reload it.": "Esta página está desactualizada. Vuelva a cargarla.",
  "text: That was saved, but this page is out of date. Please reload it.": "Se guardó, pero esta página está desactualizada. Vuelva a cargarla.",
  "text: That was saved, but the server's reply was lost. Please reload the page.": "Se guardó, pero se perdió la respuesta del servidor. Vuelva a cargar la página.",
  "text: The server isn't answering, so your change may not have been saved. This page will keep checking.": "El servidor no responde, y puede que su cambio no se haya guardado. La página seguirá revisando.",
  "text: The change that this page was checking on was saved after all.": "El cambio que se estaba revisando sí se guardó.",
  "text: That was the same as your earlier try, so it's been saved only once.": "Era igual a su intento anterior, así que se guardó una sola vez.",
  "text: The server refused to sign you out, so you may still be signed in.": "El servidor no cerró su sesión, así que puede seguir abierta.",
  "text: The server didn't answer. Please try again.": "El servidor no respondió. Intente de nuevo.",
  "text: You're signed in now. Please try again.": "Ya inició sesión. Intente de nuevo.",
  "text: Done": "Listo",
  "text: Dismiss": "Cerrar",
  "text: That could be two numbers. Write {whole} or {decimal}.": "Eso puede leerse de dos maneras. Escriba {whole} o {decimal}.",
  "text: This changed to “{text}” while you were editing.": "Esto cambió a “{text}” mientras usted editaba.",
  "text: This page has changed, and your text may not have been saved. You had typed: “{text}”": "La página cambió, y puede que su texto no se haya guardado. Había escrito: “{text}”",
  "text: This page changed as it loaded, so nothing was done. Please try again.": "La página cambió al cargar, así que no se hizo nada. Intente de nuevo.",
  "text: Some of what you typed was missed while the form was busy. Please check the form before you send it.": "Parte de lo que escribió se perdió mientras el formulario estaba ocupado. Revíselo antes de enviarlo.",
  "text: The form was busy, so it didn't take what you typed: “{text}”": "El formulario estaba ocupado y no recibió lo que escribió: “{text}”",
  "text: The form was busy, so your last press didn't count.": "El formulario estaba ocupado, así que su último clic no contó.",
  "text: This is required.": "Este dato es obligatorio.",
  "text: Some changes haven't been saved. Sign out anyway?": "Hay cambios sin guardar. ¿Salir de todos modos?",
  "text: That changed just as you pressed it, so nothing was done. Please check it and press again.": "Esto cambió justo cuando lo presionó, así que no se hizo nada. Revíselo y presione de nuevo.",
  "text: Please sign in.": "Inicie sesión.",
  "text: The server refused that.": "El servidor lo rechazó.",
  "text: Something went wrong.": "Algo salió mal.",
  "text: The server can't be reached. Please try again.": "No hay conexión con el servidor. Intente de nuevo.",
  "text: This may or may not have been saved. Please check.": "No se sabe si esto se guardó. Revíselo.",
  "text: This page did not load fully.": "La página no cargó por completo.",
  "text: Reload": "Volver a cargar",
  "text: (what you haven't saved will be lost)": "(se perderá lo que no haya guardado)",
  "text: What you had typed here has been put back.": "Se recuperó lo que había escrito aquí.",
  "text: Write a message of up to 1,000 characters.": "Escriba un mensaje de hasta 1,000 caracteres.",
  "text: Enter an address of up to 200 characters.": "Escriba una dirección de hasta 200 caracteres.",
  "text: Enter a phone number of up to 30 characters.": "Escriba un teléfono de hasta 30 caracteres.",
  "text: Name the gate, in up to 80 characters.": "Póngale al portón un nombre de hasta 80 caracteres.",
  "text: Enter a name of up to 100 characters.": "Escriba un nombre de hasta 100 caracteres.",
  "text: Enter whole millimeters, from 5 to 500.": "Escriba milímetros enteros, de 5 a 500.",
  "text: Enter whole millimeters, from 0 to 2,000.": "Escriba milímetros enteros, de 0 a 2,000.",
  "text: Enter whole millimeters, from 0 to 100.": "Escriba milímetros enteros, de 0 a 100.",
  "text: Enter whole millimeters, from 1 to 100.": "Escriba milímetros enteros, de 1 a 100.",
  "text: Enter whole millimeters, from 300 to 6,000.": "Escriba milímetros enteros, de 300 a 6,000.",
  "text: Enter whole millimeters, from 6 to 120.": "Escriba milímetros enteros, de 6 a 120.",
  "text: Enter the rise for at least one way.": "Escriba la subida de al menos una forma de abrir.",
  "text: A pair needs a center gap, and one leaf has none.": "Dos hojas necesitan holgura central, y una sola no la lleva.",
  "text: Your password has been changed.": "Se cambió su contraseña.",
  "text: Current password": "Contraseña actual",
  "text: New password": "Contraseña nueva",
  "text: Change password": "Cambiar contraseña",
  "text: Your name has been saved.": "Se guardó su nombre.",
  "text: The name that you sign with": "El nombre con el que firma",
  "text: Save name": "Guardar nombre",
  "text: Account": "Cuenta",
  "text: Go to the first screen": "Ir al inicio",
  "text: Customer": "Cliente",
  "text: Add a new customer": "Agregar un cliente nuevo",
  "text: Cutting list": "Lista de corte",
  "text: Outer bars": "Largueros",
  "text: Rails": "Travesaños",
  "text: Inner bars": "Barrotes interiores",
  "text: Marks on the rails": "Trazo en los travesaños",
  "text: Hook the tape on a rail's hinge end. Each inner bar begins at its mark, in millimeters.": "Enganche el flexómetro en la punta del travesaño que da a las bisagras. Cada barrote empieza en su marca, en milímetros.",
  "text: These marks are for both leaves, each from its own hinges.": "Estas marcas son para las dos hojas, cada una desde sus propias bisagras.",
  "text: At the saw": "En la cortadora",
  "text: Piece": "Pieza",
  "text: Quantity": "Cantidad",
  "text: Cut to": "Cortar a",
  "text: Back to the order": "Volver al pedido",
  "text: Print": "Imprimir",
  "text: This gate was marked as installed. Check before cutting it again.": "Este portón se marcó como instalado. Verifique antes de volver a cortarlo.",
  "text: Don't cut. There's a cutting list only while both signatures stand.": "No corte. Solo hay lista de corte mientras las dos firmas sigan vigentes.",
  "text: New order": "Nuevo pedido",
  "text: Ask for a gate": "Pedir un portón",
  "text: Open order": "Abrir pedido",
  "text: Which gate": "Qué portón es",
  "text: Driveway gate": "Portón de la cochera",
  "text: Address": "Dirección",
  "text: Phone (optional)": "Teléfono (opcional)",
  "text: Send request": "Enviar solicitud",
  "text: Correct the details": "Corregir los datos",
  "text: Now that the opening is measured, only the shop can change the address. Write to the shop to change it.": "Como el claro ya está medido, solo el taller puede cambiar la dirección. Escriba al taller para cambiarla.",
  "text: Save": "Guardar",
  "text: Cancel": "Cancelar",
  "text: The gate, seen from the street": "El portón, visto desde la calle",
  "text: Bars": "Barrotes",
  "text: Gaps": "Separaciones",
  "text: Side gaps": "Holguras",
  "text: Total": "Total",
  "text: These bars can't be spaced in this opening. Try narrower bars or a larger gap.": "Estos barrotes no se pueden repartir en este claro. Pruebe con barrotes más delgados o con más separación.",
  "text: The side gaps are wider than the largest gap.": "Las holguras laterales superan la separación máxima.",
  "text: This gate opens over the sidewalk.": "Este portón abre sobre la banqueta.",
  "text: This clearance leaves more room under the gate than between its bars.": "Esta altura libre deja más espacio bajo el portón que entre sus barrotes.",
  "text: From the street": "Desde la calle",
  "text: Drawing": "Dibujo",
  "text: As it swings open": "Al abrir",
  "text: Heights are exaggerated.": "Las alturas están exageradas.",
  "text: Measure the opening": "Medir el claro",
  "text: Opening width": "Ancho del claro",
  "text: From post to post, where it's narrowest.": "De poste a poste, en la parte más angosta.",
  "text: Ground rise": "Subida del piso",
  "text: From the ground at the hinge post up to the highest point under the swing. Enter 0 if it's level or falls away.": "Del piso junto al poste de las bisagras al punto más alto por donde abre. Escriba 0 si está a nivel o baja.",
  "text: Left and right are as seen from the street. Leave a way blank if you didn't measure it.": "Izquierda y derecha se ven desde la calle. Deje en blanco las formas de abrir que no midió.",
  "text: For a pair, measure from the ground at the left post, and cover both swings.": "Para dos hojas, mida desde el piso junto al poste izquierdo, y abarque el giro de ambas.",
  "text: Design the gate": "Diseñar el portón",
  "text: Way of hanging": "Forma de abrir",
  "text: As seen from the street, with the ground's rise under each.": "Vista desde la calle, con la subida del piso de cada una.",
  "text: Gate height": "Altura del portón",
  "text: From its bottom edge to its top.": "De la orilla de abajo a la de arriba.",
  "text: Ground clearance": "Altura libre al piso",
  "text: Under the gate, at the hinge post.": "Bajo el portón, junto al poste de las bisagras.",
  "text: Under the gate, at the left post. The leaves hang level with each other.": "Bajo el portón, junto al poste izquierdo. Las dos hojas quedan al mismo nivel.",
  "text: Bar width": "Ancho del barrote",
  "text: The frame is of the same square bar.": "El marco lleva el mismo cuadrado.",
  "text: Largest gap": "Separación máxima",
  "text: No two bars will be further apart.": "Ningún par de barrotes quedará más separado.",
  "text: Side gap": "Holgura lateral",
  "text: At each post, for the hinges and the latch.": "En cada poste, para las bisagras y el pasador.",
  "text: Center gap": "Holgura central",
  "text: Between the leaves. An odd millimeter widens it.": "Entre las hojas. Si sobra un milímetro, se le suma.",
  "text: Enter the width and a rise to see the opening.": "Escriba el ancho y una subida para ver el claro.",
  "text: Saving a change cancels both signatures and withdraws the cutting list. Tell whoever is cutting.": "Guardar un cambio anula las dos firmas y retira la lista de corte. Avise a quien esté cortando.",
  "text: Saving a change cancels the signature on this gate.": "Guardar un cambio anula la firma de este portón.",
  "text: Ask for a gate, and we'll come to measure the opening.": "Pida un portón, e iremos a medir el claro.",
  "text: Order book": "Pedidos",
  "text: My gates": "Mis portones",
  "text: Invitation": "Invitación",
  "text: We'll email them a link to choose a password.": "Le enviaremos por correo un enlace para elegir su contraseña.",
  "text: Their name": "Su nombre",
  "text: Their email": "Su correo",
  "text: Their role": "Su rol",
  "text: An owner can demote or disable any other owner, including you.": "Un dueño puede quitarle el rol o desactivar a cualquier otro dueño, incluso a usted.",
  "text: Invite": "Invitar",
  "text: Sign in again": "Vuelva a iniciar sesión",
  "text: More": "Más",
  "text: Cancel the order": "Cancelar el pedido",
  "text: Mark as installed": "Marcar como instalado",
  "text: Reopen": "Reabrir",
  "text: Cancel this order?": "¿Cancelar este pedido?",
  "text: Any signatures are canceled too. A smith can reopen it later.": "También se anulan las firmas. Un herrero puede reabrirlo después.",
  "text: Cancel it": "Cancelarlo",
  "text: Keep it": "Conservarlo",
  "text: Measurements": "Medidas",
  "text: Measure again": "Volver a medir",
  "text: Not measured yet.": "Aún sin medir.",
  "text: Design": "Diseño",
  "text: Change design": "Cambiar diseño",
  "text: Not designed yet.": "Aún sin diseñar.",
  "text: The gate will be drawn here once its opening is measured.": "El portón se dibujará aquí cuando se mida el claro.",
  "text: Gate": "Portón",
  "text: Opening": "Claro",
  "text: Stage": "Etapa",
  "text: Ordered": "Fecha",
  "text: There are no orders in this pile.": "No hay pedidos en esta etapa.",
  "text: Active": "Activos",
  "text: To measure": "Por medir",
  "text: To design": "Por diseñar",
  "text: To sign": "Por firmar",
  "text: Ready to cut": "Listo para cortar",
  "text: Closed": "Cerrados",
  "text: New message": "Mensaje nuevo",
  "text: Enable": "Activar",
  "text: Disable": "Desactivar",
  "text: Withdraw the invitation": "Retirar la invitación",
  "text: Invited": "Invitado",
  "text: Disabled": "Desactivado",
  "text: People": "Personas",
  "text: Invite someone": "Invitar a alguien",
  "text: Name": "Nombre",
  "text: Email": "Correo",
  "text: Role": "Rol",
  "text: Manage": "Administrar",
  "text: Forgot your password?": "¿Olvidó su contraseña?",
  "text: Send a link": "Enviar un enlace",
  "text: If that address has an account, a link is on its way. We send at most one every ten minutes. If your invitation has expired, ask to be invited again.": "Si ese correo tiene cuenta, el enlace va en camino. Enviamos como máximo uno cada diez minutos. Si su invitación venció, pida otra.",
  "text: Back": "Volver",
  "text: Choose a password": "Elija una contraseña",
  "text: Your password has been set.": "Su contraseña quedó guardada.",
  "text: Sign in with it": "Entrar con ella",
  "text: Password": "Contraseña",
  "text: Set password": "Guardar contraseña",
  "text: Get a new link": "Pedir otro enlace",
  "text: Sign out": "Salir",
  "text: Welcome": "Bienvenido",
  "text: Sign in": "Entrar",
  "text: Create an account": "Crear una cuenta",
  "text: Your session has ended.": "Su sesión terminó.",
  "text: Continue as a visitor": "Continuar como visitante",
  "text: Your account may have been created. If you can't sign in, try again.": "Puede que su cuenta se haya creado. Si no puede entrar, intente de nuevo.",
  "text: We've emailed you a code.": "Le enviamos un código por correo.",
  "text: Code": "Código",
  "text: Join": "Registrarse",
  "text: Smith": "Herrero",
  "text: Not signed": "Sin firmar",
  "text: Signatures": "Firmas",
  "text: Sign this gate": "Firmar este portón",
  "text: Take back": "Retirar",
  "text: Sign": "Firmar",
  "text: First, an installer will measure the opening.": "Primero, un instalador medirá el claro.",
  "text: This gate can't be signed until the rise for its way of hanging is measured.": "Este portón no se puede firmar hasta que se mida la subida para su forma de abrir.",
  "text: The opening is measured. Next, the smith will design the gate.": "El claro ya está medido. Ahora el herrero diseñará el portón.",
  "text: This gate can't be signed until the smith changes the design.": "Este portón no se puede firmar hasta que el herrero cambie el diseño.",
  "text: The gate fits. Nothing is cut until both have signed.": "El portón queda bien. No se corta nada hasta tener las dos firmas.",
  "text: One more signature issues the cutting list.": "Con una firma más se emite la lista de corte.",
  "text: Both have agreed. Any change to the measurements or the design cancels both signatures.": "Ambos están de acuerdo. Cualquier cambio en las medidas o el diseño anula las dos firmas.",
  "text: This gate was installed, and its order has been reopened. Any change to the measurements or the design cancels both signatures.": "Este portón ya se instaló, y su pedido se reabrió. Cualquier cambio en las medidas o el diseño anula las dos firmas.",
  "text: This gate has been installed.": "Este portón ya está instalado.",
  "text: This order has been canceled.": "Este pedido se canceló.",
  "text: The open gate, seen from the side": "El portón abierto, visto de lado",
  "text: Opened the order.": "Abrió el pedido.",
  "text: Corrected the order's details.": "Corrigió los datos del pedido.",
  "text: Phone": "Teléfono",
  "text: (blank)": "(en blanco)",
  "text: Measured the opening.": "Midió el claro.",
  "text: Changed the measurements.": "Cambió las medidas.",
  "text: Designed the gate.": "Diseñó el portón.",
  "text: Changed the design.": "Cambió el diseño.",
  "text: Went back to an earlier version.": "Volvió a una versión anterior.",
  "text: Go back to this": "Volver a esta versión",
  "text: Go back to this version?": "¿Volver a esta versión?",
  "text: What changes": "Qué cambia",
  "text: Now": "Ahora",
  "text: After going back": "Al volver",
  "text: Going back makes a new revision. Earlier signatures don't return.": "Al volver se crea una nueva revisión. Las firmas anteriores no se recuperan.",
  "text: It cancels both signatures and withdraws the cutting list. Tell whoever is cutting.": "Esto anula las dos firmas y retira la lista de corte. Avise a quien esté cortando.",
  "text: It cancels the signature on this gate.": "Esto anula la firma de este portón.",
  "text: Yes, go back": "Sí, volver",
  "text: Keep it as it is": "Dejarlo como está",
  "text: Took back their signature.": "Retiró su firma.",
  "text: The change canceled the signatures.": "El cambio anuló las firmas.",
  "text: Installed the gate.": "Instaló el portón.",
  "text: Canceled the order.": "Canceló el pedido.",
  "text: Reopened the order.": "Reabrió el pedido.",
  "text: Messages and history": "Mensajes e historial",
  "text: Message": "Mensaje",
  "text: The customer and the whole shop can read what you write here.": "El cliente y todo el taller pueden leer lo que escriba aquí.",
  "text: Send": "Enviar",
  "text: Gates that fit the first time": "Portones que quedan a la primera",
  "text: We measure your opening, draw your gate and check that it clears the ground. Nothing is cut until you and the smith have both signed.": "Medimos su claro, dibujamos su portón y revisamos que libre el piso. No se corta nada hasta que usted y el herrero hayan firmado.",
  "text: left inward": "hoja izquierda hacia adentro",
  "text: left outward": "hoja izquierda hacia afuera",
  "text: right inward": "hoja derecha hacia adentro",
  "text: right outward": "hoja derecha hacia afuera",
  "text: a pair inward": "dos hojas hacia adentro",
  "text: a pair outward": "dos hojas hacia afuera",
  "text: One leaf on the left post as seen from the street, opening inward.": "Una hoja en el poste izquierdo, visto desde la calle, que abre hacia adentro.",
  "text: One leaf on the left post as seen from the street, opening outward.": "Una hoja en el poste izquierdo, visto desde la calle, que abre hacia afuera.",
  "text: One leaf on the right post as seen from the street, opening inward.": "Una hoja en el poste derecho, visto desde la calle, que abre hacia adentro.",
  "text: One leaf on the right post as seen from the street, opening outward.": "Una hoja en el poste derecho, visto desde la calle, que abre hacia afuera.",
  "text: A pair of leaves, one on each post, opening inward.": "Dos hojas, una en cada poste, que abren hacia adentro.",
  "text: A pair of leaves, one on each post, opening outward.": "Dos hojas, una en cada poste, que abren hacia afuera.",
  "text: none": "ninguna",
  "text: not measured": "sin medir",
  "text: Installer": "Instalador",
  "text: Owner": "Dueño",
  "text: To redesign": "Por rediseñar",
  "text: Smith to sign": "Falta el herrero",
  "text: Customer to sign": "Falta el cliente",
  "text: Reopened after installation": "Reabierto tras la instalación",
  "text: Installed": "Instalado",
  "text: Canceled": "Cancelado",
  "text: No matches": "Sin coincidencias",
  "text: Suggestions": "Sugerencias",
  "text: OK": "Aceptar",
  "text: Notifications": "Avisos",
  "text: This browser is too old for this page, so parts of it may not work.": "Este navegador es muy antiguo, y puede que partes de la página no funcionen.",
  "text: A gate can't be installed until both have signed.": "Un portón no se puede instalar hasta tener las dos firmas.",
  "text: A password has to be 1 to 4,096 bytes.": "La contraseña debe tener de 1 a 4,096 bytes.",
  "text: A service that this site needs isn't available. Please try again.": "Un servicio que este sitio necesita no está disponible. Intente de nuevo.",
  "text: Both have signed, so cutting may have begun. Ask for a change instead.": "Ambos ya firmaron, y puede que el corte haya empezado. Mejor pida un cambio.",
  "text: Enter the design.": "Escriba el diseño.",
  "text: Enter the measurements.": "Escriba las medidas.",
  "text: Nothing was saved. The opening has been measured, so only the shop can change the address. Write to the shop to change it.": "No se guardó nada. El claro ya está medido, así que solo el taller puede cambiar la dirección. Escriba al taller para cambiarla.",
  "text: Only a smith can cancel or reopen an order.": "Solo un herrero puede cancelar o reabrir un pedido.",
  "text: Only a smith can choose the design.": "Solo un herrero puede elegir el diseño.",
  "text: Only a smith can sign there.": "Solo un herrero puede firmar ahí.",
  "text: Only an installer can enter the measurements.": "Solo un instalador puede anotar las medidas.",
  "text: Only an installer can mark a gate as installed.": "Solo un instalador puede marcar un portón como instalado.",
  "text: Only the shop can go back to an earlier version.": "Solo el taller puede volver a una versión anterior.",
  "text: That entry has no gate to go back to.": "Esa entrada no tiene un portón al que se pueda volver.",
  "text: Going back to this changes the measurements, so it takes an installer or an owner.": "Volver a esta versión cambia las medidas, así que debe hacerlo un instalador o un dueño.",
  "text: Going back to this changes the design, so it takes a smith or an owner.": "Volver a esta versión cambia el diseño, así que debe hacerlo un herrero o un dueño.",
  "text: Going back to this changes the measurements and the design, so it takes an owner.": "Volver a esta versión cambia las medidas y el diseño, así que debe hacerlo un dueño.",
  "text: Only an owner can change a staff account, and not their own.": "Solo un dueño puede cambiar una cuenta del personal, y no la suya.",
  "text: Only an owner can give out roles.": "Solo un dueño puede asignar roles.",
  "text: Only the customer can sign there.": "Solo el cliente puede firmar ahí.",
  "text: Please wait for the shop to answer, or phone instead.": "Por favor espere la respuesta del taller, o llame por teléfono.",
  "text: Sign in again first.": "Primero vuelva a iniciar sesión.",
  "text: That account has been disabled.": "Esa cuenta está desactivada.",
  "text: That account needs a code to sign in, and this page can't take one.": "Esa cuenta necesita un código para entrar, y esta página no puede recibirlo.",
  "text: That code is wrong or has expired.": "Ese código es incorrecto o ya venció.",
  "text: That customer's account has been disabled or removed.": "La cuenta de ese cliente se desactivó o se eliminó.",
  "text: That didn't go through, because this has changed since you saw it. Please check it and try again.": "No se hizo, porque esto cambió desde que lo vio. Revíselo e intente de nuevo.",
  "text: That email address already has an account. If it's yours, sign in.": "Ese correo ya tiene cuenta. Si es suya, inicie sesión.",
  "text: That has already been signed.": "Eso ya está firmado.",
  "text: That isn't a valid email address.": "Ese correo no es válido.",
  "text: That isn't a valid name or email address.": "Ese nombre o correo no es válido.",
  "text: That isn't your current password.": "Esa no es su contraseña actual.",
  "text: That isn't your password.": "Esa no es su contraseña.",
  "text: That name or email address already has an account.": "Ese nombre o correo ya tiene cuenta.",
  "text: That name or email address already has an account. If it's yours, sign in.": "Ese nombre o correo ya tiene cuenta. Si es suya, inicie sesión.",
  "text: That password is too common.": "Esa contraseña es demasiado común.",
  "text: The opening has to be measured first.": "Primero hay que medir el claro.",
  "text: The order couldn't be opened. Please try again.": "No se pudo abrir el pedido. Intente de nuevo.",
  "text: The password can't be the name that you sign in with.": "La contraseña no puede ser el nombre con el que entra.",
  "text: The password is too long. It can be at most {count} bytes.": "La contraseña es muy larga. Puede tener hasta {count} bytes.",
  "text: The password is too long. It can have at most {count} characters.": "La contraseña es muy larga. Puede tener hasta {count} caracteres.",
  "text: The password is too short. It needs at least {count} characters.": "La contraseña es muy corta. Necesita al menos {count} caracteres.",
  "text: The rise for this gate's way of hanging is missing, so it can't be signed.": "Falta la subida para la forma de abrir de este portón, así que no se puede firmar.",
  "text: There have been too many attempts. Try again later.": "Ha habido demasiados intentos. Intente más tarde.",
  "text: There's no design to sign yet.": "Aún no hay diseño que firmar.",
  "text: There's no such order.": "Ese pedido no existe.",
  "text: They have an order, so disable their account instead.": "Tiene un pedido, así que mejor desactive su cuenta.",
  "text: They're already invited. Roles are changed in the list of People.": "Esa persona ya tiene una invitación. Los roles se cambian en la lista de Personas.",
  "text: This gate would hit the ground, so it can't be signed.": "Este portón pegaría en el piso, así que no se puede firmar.",
  "text: This gate's bars don't fit, so it can't be signed.": "Los barrotes de este portón no caben, así que no se puede firmar.",
  "text: This gate's center gap is too wide, so it can't be signed.": "La holgura central de este portón es muy ancha, así que no se puede firmar.",
  "text: This gate's side gaps are too wide, so it can't be signed.": "Las holguras de este portón son muy anchas, así que no se puede firmar.",
  "text: This is your own gate, so another smith has to sign it.": "Este portón es suyo, así que debe firmarlo otro herrero.",
  "text: This link has been used or has expired.": "Este enlace ya se usó o venció.",
  "text: This order's history is full. Please phone instead.": "El historial de este pedido está lleno. Por favor llame por teléfono.",
  "text: This order is already open.": "Este pedido ya está abierto.",
  "text: This order is closed. A smith can reopen it.": "Este pedido está cerrado. Un herrero puede reabrirlo.",
  "text: This site can't send email yet.": "Este sitio aún no puede enviar correos.",
  "text: This site has no room to save that. Please try again later.": "Este sitio no tiene espacio para guardar eso. Intente más tarde.",
  "text: Those details don't match an account.": "Esos datos no coinciden con ninguna cuenta.",
  "text: You don't have enough storage left for that.": "No le queda espacio suficiente para eso.",
  "text: You have many gates waiting to be measured. Ask the shop to add another.": "Tiene muchos portones por medir. Pida al taller que agregue otro.",
  "text: You have no signature there to take back.": "No tiene ahí una firma que retirar.",
  "text: You need an invitation to join.": "Necesita una invitación para registrarse.",
  "text: You sign in with your organization's account, so you can't add another way to sign in.": "Usted entra con la cuenta de su organización, así que no puede agregar otra forma de entrar.",
  "text: You've already been invited. To choose a password, open the link in your invitation. If that's lost or has expired, ask to be invited again.": "Ya tiene una invitación. Para elegir su contraseña, abra el enlace que le llegó. Si lo perdió o ya venció, pida otra invitación.",
  "text: Your account has been created. Please sign in.": "Se creó su cuenta. Inicie sesión."
}
