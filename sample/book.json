{
  "target": {"color": {"low": 6.8, "high": 7.3}, "briskness": {"low": 6.9, "high": 7.5}, "body": {"low": 6.6, "high": 7.2}},
  "lots": [
    {"name": "Kericho BP1 4471", "price": 3.12, "sacks": 40, "sack_kilos": 68, "taste": {"color": 6.8, "briskness": 8.1, "body": 6.2}},
    {"name": "Nandi PF1 2210", "price": 2.64, "sacks": 60, "sack_kilos": 70, "taste": {"color": 7.4, "briskness": 6.6, "body": 6.9}},
    {"name": "Kisii PD 0918", "price": 2.05, "sacks": 40, "sack_kilos": 74, "taste": {"color": 7.9, "briskness": 5.2, "body": 6.4}},
    {"name": "Meru BP1 3302", "price": 3.48, "sacks": 20, "sack_kilos": 66, "taste": {"color": 6.1, "briskness": 8.8, "body": 7.5}},
    {"name": "Murang'a PF1 1187", "price": 3.05, "sacks": 40, "sack_kilos": 70, "taste": {"color": 7.2, "briskness": 7.6, "body": 7.8}},
    {"name": "Bomet D1 5540", "price": 1.82, "sacks": 40, "sack_kilos": 76, "taste": {"color": 8.2, "briskness": 4.6, "body": 5.3}},
    {"name": "Nyeri PF1 0773", "price": 2.88, "sacks": 20, "sack_kilos": 68, "taste": {"color": 6.5, "briskness": 7.4, "body": 7.1}},
    {"name": "Sotik BP1 6021", "price": 2.21, "sacks": 40, "sack_kilos": 62, "taste": {"color": 5.4, "briskness": 6.3, "body": 5.6}},
    {"name": "Limuru PD 2954", "price": 1.95, "sacks": 20, "sack_kilos": 72},
    {"name": "Embu BP1 7708", "sacks": 20, "sack_kilos": 66, "taste": {"color": 6.6, "briskness": 8.6, "body": 7.4}},
    {"name": "Kirinyaga PF1 8134", "sacks": 40, "sack_kilos": 70, "taste": {"color": 7.0, "briskness": 6.9, "body": 7.3}}
  ],
  "blends": [
    {"name": "Week 1", "sacks": {"Kericho BP1 4471": 14, "Nandi PF1 2210": 20, "Murang'a PF1 1187": 6}}
  ],
  "trial": {"Kericho BP1 4471": 12, "Nandi PF1 2210": 10, "Murang'a PF1 1187": 14, "Kisii PD 0918": 4}
}
