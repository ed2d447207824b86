// What a bowl can end up wearing in a later season. Each is drawn around the middle of the bowl.
import ../yarns/yarn { Outfit }

pub view Garment(outfit: Outfit) {
  match outfit {
    :bonnet => {
      <path d="M-15 4q-6-24 15-24t15 24q-2-12-15-12t-15 12" fill="#f7bfd0"/>
      <path d="M0 12l-9-4v10l18-10v10z" fill="#f2679a"/>
    }
    :wig => <path
      d="M-10 10q-10 2-8-6q-5-6 0-10q-2-9 7-10q11-10 22 0q9 1 7 10q5 4 0 10q2 8-8 6v-14q-10-6-20 0z"
      fill="#f4f2f7"
    />
    :helmet => <path d="M-20-3l6-4q1-15 14-15t14 15l6 4z" fill="#cfd4da"/>
    :scarf => <path d="M-13 1q13 7 26 0v7l-3 1l6 14l-8 3l-5-15q-9 1-16-3z" fill="#d1493f"/>
    :crown => <path d="M-11-8l-4-18l9 8l6-12l6 12l9-8l-4 18z" fill="#f0c23c"/>
    :sock => {
      <path d="M-11-6v-20q0-8 10-8h18q8 6 0 12h-6v16z" fill="#d1493f"/>
      <path d="M-13-11h26v7h-26z" fill="#fff"/>
    }
    :moustache => <path
      d="M0 1q-9-5-14 1q-5 1-8-5q0 16 22 9q22 7 22-9q-3 6-8 5q-5-6-14-1"
      fill="#e0883a"
    />
    :boater => {
      <path d="M-11-10v-11h22v11zM-20-11h40v4h-40z" fill="#f3e5b5"/>
      <path d="M-10-14h20" stroke="#a5352c" stroke-width="3"/>
    }
  }
}
