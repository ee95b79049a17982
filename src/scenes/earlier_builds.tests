// State files and codes that were recorded from earlier builds.
import codec
import server/scenarios { write_file }
import /src/main {
  at, cancel_at, code_in, expect_earlier, whole_exchange, with_empty_disk, with_folders,
}
import /src/message { Side }

// Both ends' state files after message 2, as they were written before there was a history.
const clinic_v1 = "82b36c838f829d4eb07046636c696e69634c2f686572652f636c696e6963874817e449766b617f78"
  + "e8eeebf7fe61581904100308040b1d070003040f0f0e0e02140d040a1800000000c0b0d501c0b0d5c0867e18a058"
  + "20a8d407a134a0f2cfded352ddbb825e5310b95b25f85f8f9448f73cb7416b981d"

const district_v1 = "82b36c838f829d4eb0704864697374726963744e2f686572652f6469737472696374874817e449"
  + "766b617f78e8eeebf7fe62581904100308040b1d070003040f0f0e0e02140d040a180000000058191c0a001d110e"
  + "1c0209100f0f01100218190a05031a14100000c0e91501c0b0d5c0867e18a058209145b52788cb1de4b1fa95d8ff"
  + "6f967bdfcd3ede1dd1f6d46bcdec8f978ad38a"

pub fn state_without_history(side: Side) -> List<u8> {
  codec.from_hex(if side is :clinic { clinic_v1 } else { district_v1 }) else panic("it's hex")
}

test "an exchange that was saved without a history goes on, and is remembered" with scenarios {
  with_folders(() => {
    write_file("clinic.state", state_without_history(:clinic))
    write_file("district.state", state_without_history(:district))
    opening = "4G384 BX703 4FFEE 2MD4A R0000 KG1NB"
    answer = "WA0XH EW29G FF1G2 RSA53 TMG00 9RSM7"
    if each(true, false) { expect code_in(at(:district, "reply", opening)) == answer }
    list = at(:district, "reply", code_in(at(:clinic, "reply", answer)))
    expect list.stdout.contains("different at the clinic (1 file):\n  forms/intake\n")

    _ = at(:district, "start", "--as district")
    expect_earlier(at(:district, "reply", opening))
  })
}

// The two ends aren't updated together, so these mustn't change. They were printed by an earlier
// build, and have divisions, lists, a pass over subfolders and a stop.
const recorded_codes: List<Text> = [
  "4G2F5 2G8QG 58938 AFVRB GJDF2 8MKSK 16TQS S1SQG 8TFW0 XNQ01",
  "RXR3M T0Q05 5ANAN ANAR1 QEVTT CW400 ZW34Z",
  "FXRB6 W222H SENJ6 MQ8Q4 5F0EQ W9DTC T0ZCG DN45T 39ZG0 GDA81",
  "R0NH0 P0001 40TDJ X7EM0 AE038 00000 CAT8D",
  "DP5V1 1080S 7X21V 3TJKM 00000 96WJ5",
  "XWTV2 27S1N MGX64 1FZ30 XDXE6",
  "982JB Y8DD4 79H0B ZRR00 61ZGV",
  "0EW1R CHJGY",
]

test "the codes are those that an earlier build printed" with scenarios {
  with_empty_disk(() => {
    for folder in ["clinic/forms", "district/forms", "district/guides"] {
      for n in 0..160 { write_file("{folder}/{n}", "{n}") }
    }

    write_file("district/forms/7", "new")
    printed = whole_exchange("--limit 60")
    codes = printed[..printed.size - 1].map(code_in)
    expect codes + [code_in(cancel_at(:clinic))] == recorded_codes
  })
}
